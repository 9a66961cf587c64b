// Replays a trial for each combination of a plan's values, one after another.
import ./plan { Plan }
import ./ranking { Score }
import ./replay { Original, Replay }
import ./reply

// `replay` is of the first combination that has no score yet.
pub type Sweep { plan: Plan, replay: Replay, scores: List<Score> = [] }

pub fn Sweep.new(take plan: Plan, original: Original) -> Sweep {
  Sweep { replay: replay_of(plan, 1, original), plan }
}

fn replay_of(plan: Plan, number: Int, original: Original) -> Replay {
  Replay.new(original, plan.combination(number).map(choice => choice.adjustment))
}

pub fn Sweep.is_over(self) -> Bool { @scores.size == @plan.combination_count() }

// Sails on by up to that many steps, and returns the fields of each sentence that's now ready.
pub fn Sweep.advance(edit self, original: Original, steps: Int) -> List<Text> {
  if not @replay.advance(original, steps) { return [] }
  number = @scores.size + 1
  mishaps = @replay.mishaps(original.book)
  sum = @replay.outing.totals
  @scores.push(Score.new(number, mishaps, reply.shown(sum, @plan.figure)))
  line = reply.result(@plan, number, mishaps, sum)

  if @is_over() {
    return [line, reply.ranking(ranking.ranked(@scores, @plan.way)), "OK"]
  }

  @replay = replay_of(@plan, number + 1, original)
  [line]
}
