// Deals out a file's parts to the cores, and gives the finished ones back in order.
//
// No core waits for its turn to write. It leaves its part here, and whichever core finishes the
// part that's due goes on to write all those that are ready.
import tasks
import ./parts { Joiner, Part, Plan }

// A core can go on with a second part while its first waits to be written. Its parts come back to
// it, since they're in its cache.
const parts_per_core = 2

const part_freed = tasks.Notify.new()

pub locked port Turns = Dealer

pub port type Dealer {
  part_count: Size,
  dealt: Size = 0,
  due: Size = 0,
  spare: List<List<Part>>,  // for each core
  ready: List<Part> = [],
  joiner: Box<Joiner>?,  // none while a core is writing
}

// The right to write the part that's due.
pub data Turn { part: Part, joiner: Box<Joiner> }

pub fn Dealer.new(part_count: Size, plan: Plan, take joiner: Joiner) -> Dealer {
  spare =
    List.filled_by(plan.core_count, core => List.filled_by(parts_per_core, _ => Part(core, plan)))
  Dealer { part_count, spare, joiner: Box.of(joiner) }
}

// Returns the next part to trim, or none if there are no more or the run was given up.
pub fn next_part(core: Size) -> Part? {
  :ok(part) = part_freed.derive(core).wait_for_item(() => Turns.deal(core)) else return none
  part
}

pub fn Dealer.deal(edit self, core: Size) -> Part?? {
  if @dealt == @part_count { return some(none) }
  var part = try @spare[core].pop()
  part.number = @dealt
  @dealt += 1
  some(some(part))
}

pub fn Dealer.hand_in(edit self, take part: Part) -> Turn? {
  @ready.push(part)
  @next_turn()
}

pub fn Dealer.end_turn(edit self, take turn: Turn) -> Turn? {
  Turn { part, joiner } = take turn
  core = part.core
  if @spare[core].is_empty() { part_freed.derive(core).wake_all() }
  @spare[core].push(part)
  @joiner = joiner
  @due += 1
  @next_turn()
}

fn Dealer.next_turn(edit self) -> Turn? {
  at = try @ready.find_where(part => part.number == @due)
  joiner = try @joiner.take()
  Turn { part: @ready.swap_remove(at), joiner }
}

pub fn Dealer.finish(edit self) -> Box<Joiner> { @joiner.take() else panic("every turn has ended") }
