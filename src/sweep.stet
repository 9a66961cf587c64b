// Replays a trial for each combination of a plan's values, one after another.
import ./plan { Plan }
import ./replay { Original, Replay }
import ./reply

// `replay` is of the combination with this `number`.
pub type Sweep { plan: Plan, number: Int, replay: Replay }

pub fn Sweep.new(take plan: Plan, original: Original) -> Sweep {
  Sweep { replay: replay_of(plan, 1, original), plan, number: 1 }
}

fn replay_of(plan: Plan, number: Int, original: Original) -> Replay {
  Replay.new(original, plan.combination(number).map(choice => choice.adjustment))
}

pub fn Sweep.is_over(self) -> Bool { @number > @plan.combination_count() }

// Sails on by up to that many steps, and returns the fields of each sentence that's now ready.
pub fn Sweep.advance(edit self, original: Original, steps: Int) -> List<Text> {
  if not @replay.advance(original, steps) { return [] }
  mishaps = @replay.mishaps(original.book)
  line = reply.result(@plan, @number, mishaps, @replay.outing.totals)

  @number += 1
  if @is_over() { return [line, "OK"] }
  @replay = replay_of(@plan, @number, original)
  [line]
}
