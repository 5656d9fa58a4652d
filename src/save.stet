// A saved game as bytes: a line that says what they are, the game, and a checksum of both.
import bytes { Bytes }
import crc
import ./app { Progress }
import ./audit
import ./ledger

pub const heading = "Follow One Coin\n"
const checksum_size = 4

// `sitting` is drawn afresh each time that a village is opened, so a game can tell its own saves.
pub data Save { sitting: u64, progress: Progress }

Save is Bytes { is_saved = true }

pub table Flaw  | message: Str {
  empty         | "it's empty"
  not_a_village | "it isn't a village"
  damaged       | "it's damaged or cut short"
  impossible    | "it holds a village that this game couldn't have made"
}

pub fn encode(save: Save) -> List<u8> { sealed(bytes.encode(save)) }

fn sealed(body: [u8]) -> List<u8> {
  var contents = copy heading.bytes
  contents.extend(body)
  contents.put_le32(crc.crc32(0, contents))
  contents
}

// Decoding tests every range and claim of the village's types, such as that a history is a chain.
pub fn decode(contents: [u8]) -> Save {
  // However the bytes were made, these are the 24 coins, each with a chain from where it began.
  claim if succeeds {
    coins = result.progress.village.ledger.coins
    coins.size == 24 and every id in 0..24 {
      ledger.is_chain(ledger.first_holder_of(id), coins[id].history.value, coins[id].holder)
    }
  }

  var save = bytes.try_decode<Save>(unsealed(contents)) else fail Flaw.impossible
  save.progress.village.upgrade_from_older_save()
  if not audit.passes(save.progress.village) { fail Flaw.impossible }
  save
}

fn unsealed(contents: [u8]) -> [u8] {
  if contents.is_empty() { fail Flaw.empty }
  if not contents.starts_with(heading) { fail Flaw.not_a_village }
  end = contents.size - checksum_size
  if end < heading.size or contents.le32(end) != crc.crc32(0, contents[..end]) { fail Flaw.damaged }
  contents[heading.size..end]
}

// Whatever was sealed is given back.
pub fn unseals(body: [u8]) -> Bool {
  claim succeeds and result

  contents = sealed(body)
  unsealed(contents) == body
}

// A save with any one byte changed is refused.
pub fn refuses_a_changed_byte(body: [u8], at: Size, byte: u8) -> Bool {
  claim result

  whole = sealed(body)
  if at >= whole.size or whole[at] == byte { return true }
  var contents = copy whole
  contents[at] = byte
  spec end = whole.size - checksum_size
  prove if at < end {
    crc.crc32_of(0, contents[..end]) != crc.crc32_of(0, whole[..end])
  } by {
    crc.crc32_shows_change(0, whole[..end], at, byte)
  }

  _ = unsealed(contents) catch _ { return true }
  false
}

// Villages that are already saved depend on this layout.
expect sealed("a") == concat(["Follow One Coin\na", u32(0x202d3dd9).le_bytes()])
