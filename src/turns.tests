import ./samples { keep_all }

type Core = Int where 0 <= it < 3

// What one core is in the middle of.
type Work = idle | trimming(Part) | writing(Turn) | finished

fn after(take turn: Turn?) -> Work {
  if take turn is some(next) { :writing(next) } else { :idle }
}

fn step(edit dealer: Dealer, core: Core, take work: Work, edit written: List<Int>) -> Work {
  match take work {
    :idle => match dealer.deal(core) {
      some(some(part)) => :trimming(part)
      some(none) => :finished
      none => :idle
    }
    :trimming(part) => after(dealer.hand_in(part))
    :writing(turn) => {
      written.push(turn.part.number)
      after(dealer.end_turn(turn))
    }
    :finished => :finished
  }
}

// The joiner makes up for a part that's lost or late, so no test of the output would notice one.
test "each part gets one turn, in order, however the cores take their steps" (order: List<Core>) {
  plan = Plan { core_count: 3, part_size: 1, overlap: 0 }
  var dealer = Dealer(9, plan, Joiner(keep_all, 1)), written = List<Int>()
  var works = List.filled_by(3, _ => Work.idle)
  for core in order + List.filled_by(90, at => Core(at % 3)) {
    works[core] = step(edit dealer, core, replace(edit works[core], :idle), edit written)
    expect works.count(work => work is :writing(_)) <= 1
    expect dealer.dealt - written.size <= parts_per_core * plan.core_count
  }

  expect works.all(work => work is :finished) and written == List.filled_by(9, number => number)
}
