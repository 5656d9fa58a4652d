import system { FakeDisk }
import ./app { App }
import ./testing/setup { step_until }

with Fs, Disk, FileInfo, FileControl = FakeDisk.new()

fn on_day(day: Size, seed: Int = 1) -> Progress {
  var game = App.new(seed)
  step_until(edit game, town => town.day == day)
  game.progress()
}

fn opened(path: Path) -> VillageFile { open(path, must_be_new: false).0 }

fn day_in(path: Path) -> Size? { open(path, must_be_new: false).1?.village.day }

test "each save replaces the last, in one sitting and the next" {
  expect day_in("v") is none
  for day in [0, 2] {
    file = opened("v")
    file.save(on_day(day))
    file.save(on_day(day + 1))
  }

  expect day_in("v") == 3
  expect open("v", must_be_new: true) fails Trouble { .. }
}

test "a village that's open is refused by any name, until it's closed, and its neighbor isn't" {
  file = opened("v")
  file.save(on_day(1))
  file_details.make_symlink("v", "alias")
  names: List<Path> = ["v", "./v", "alias"]
  for name in names {
    expect day_in(name) fails Trouble { reason: "it's already open in another game" }
  }

  expect day_in("neighbor") is none
  _ = take file
  expect day_in("alias") == 1
}

test "a file that's refused gets no lock beside it" {
  io.save("notes", each("", "hello", "a note that's longer than the heading"))
  expect day_in("notes") fails Trouble { .. }
  expect io.list_names(".") == ["notes"]
}

test "a save leaves alone another village, or a later save of this one, that's put in its place" {
  file = opened("v")
  if each(false, true) { file.save(on_day(1)) }
  opened("other").save(on_day(9, seed: each(1, 2)))
  io.rename("other", "v")
  intruder = io.read("v")
  expect file.save(on_day(2)) fails Trouble { reason: "something else has changed its file" }
  expect io.read("v") == intruder

  io.remove("v")
  expect file.save(on_day(2)) succeeds
}

test "wherever a save fails, the file is whole, and the next save works" {
  file = opened("v")
  file.save(on_day(1))
  Fs.failing_changes = [each(0..8)]
  file.save(on_day(2)) catch _ {}
  expect save.decode(io.read("v")).progress.village.day is 1 | 2

  Fs.failing_changes = []
  file.save(on_day(3))
  _ = take file
  expect day_in("v") == 3
}

test "wherever the power fails, the village opens again, and keeps any save that was reported" {
  file = opened("v")
  file.save(on_day(1))
  Disk.power_loss_after = each(0..8)
  var is_saved = true
  file.save(on_day(2)) catch _ { is_saved = false }
  _ = take file
  Disk.restart(each(0..6))
  expect day_in("v") == 2 or (day_in("v") == 1 and not is_saved)
  expect opened("v").save(on_day(3)) succeeds
}
