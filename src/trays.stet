// Passes listings from the task that reads each input to the task that pairs them.
//
// Each input has a tray with one listing. Its reader adds to that until it's full, and the pairer
// swaps it for an empty one as soon as it has any reads. So no read is held back while a reader
// waits for a pipe, and one input can get a whole listing ahead of the other.
import tasks
import ./listings { Listing }
import ./pairs { Side }

const has_room = tasks.Notify.new()
const has_reads = tasks.Notify.new()

pub locked port Trays = TwoTrays

pub port type TwoTrays { listings: List<Listing?> }  // none while its reader is adding to it

pub fn TwoTrays.new(capacity: Size) -> TwoTrays {
  TwoTrays { listings: [some(Listing(capacity)), some(Listing(capacity))] }
}

// Waits until the listing has room, and lends it to the reader. Returns none if the run was given
// up.
pub fn borrow(side: Side) -> Listing? {
  :ok(listing) = has_room.derive(Int(side)).wait_for_item(() => Trays.lend(side)) else return none
  listing
}

// Waits for more reads or the end of the input. Returns false if the run was given up.
pub fn refill(side: Side, edit listing: Listing) -> Bool {
  listing.clear()
  has_reads.derive(Int(side)).wait_until(() => Trays.exchange(side, edit listing))
}

pub fn TwoTrays.lend(edit self, side: Side) -> Listing? {
  if (try @listings[Int(side)]).is_full() { return none }
  @listings[Int(side)].take()
}

pub fn TwoTrays.put_back(edit self, side: Side, take listing: Listing) {
  if not listing.needs_more() { has_reads.derive(Int(side)).wake_all() }
  @listings[Int(side)] = listing
}

pub fn TwoTrays.exchange(edit self, side: Side, edit empty: Listing) -> Bool {
  edit listing = @listings[Int(side)] else return false
  if listing.needs_more() { return false }
  if listing.is_full() { has_room.derive(Int(side)).wake_all() }
  swap(edit listing, edit empty)
  true
}
