// Passes listings from the task that reads each input to the task that pairs them.
//
// Each input has a tray with one listing. Its reader adds to that until it's full, and the pairer
// swaps it for an empty one as soon as it has any reads. So no read is held back while a reader
// waits for a pipe, and one input can get a whole listing ahead of the other.
import tasks
import ./listings { Listing }
import ./pairs { Side }

const has_room = tasks.Notify.new()
const has_reads = tasks.Notify.new()

pub locked port Trays = TwoTrays

pub port type TwoTrays { listings: List<Listing?> }  // none while its reader is adding to it

pub fn TwoTrays.new(capacity: Size) -> TwoTrays {
  TwoTrays { listings: [some(Listing(capacity)), some(Listing(capacity))] }
}

// Waits until the listing has room, and lends it to the reader. Returns none if the run was given
// up.
pub fn borrow(side: Side) -> Listing? {
  :ok(listing) = has_room.derive(Int(side)).wait_for_item(() => Trays.lend(side)) else return none
  listing
}

// Waits until each listing has reads to pair, or the end of its input. Returns false if the run was
// given up.
pub fn refill(edit firsts: Listing, edit seconds: Listing) -> Bool {
  // Neither waits for the other, or one long read could fill a tray and leave no room to get ahead.
  has_reads.wait_until(() => {
    Trays.exchange(:first, edit firsts)
    Trays.exchange(:second, edit seconds)
    not firsts.needs_more() and not seconds.needs_more()
  })
}

pub fn TwoTrays.lend(edit self, side: Side) -> Listing? {
  if (try @listings[Int(side)]).is_full() { return none }
  @listings[Int(side)].take()
}

pub fn TwoTrays.put_back(edit self, side: Side, take listing: Listing) {
  if not listing.needs_more() { has_reads.wake_all() }
  @listings[Int(side)] = listing
}

// Does nothing unless the pairer has finished with its listing, and the tray has more.
pub fn TwoTrays.exchange(edit self, side: Side, edit held: Listing) {
  edit listing = @listings[Int(side)] else return
  if not held.needs_more() or listing.needs_more() { return }
  if listing.is_full() { has_room.derive(Int(side)).wake_all() }
  held.clear()
  swap(edit listing, edit held)
}
