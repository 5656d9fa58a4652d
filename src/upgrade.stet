// Fills in what a village lacks if an older version of the game saved it.
part of village

// Older saves name the musicians only in the news. A day has too little of that to push a booking
// out before its festival opens.
pub fn Village.upgrade_from_older_save(edit self) {
  if not @musicians.is_empty() { return }
  for item in @news {
    if item.event is :festival_booked(hired) { @musicians = hired }
  }
}
