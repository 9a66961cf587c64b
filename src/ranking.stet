// Puts a sweep's results in order.
import ./plan { Way }

// No figure is shown to more places than this.
type Thousandths = Decimal(3)

// `figure` is none if the result leaves it empty.
pub data Score { number: Int, mishaps: Int, figure: Thousandths? }

// Takes the figure from its text, so that results which look alike are tied.
pub fn Score.new(number: Int, mishaps: Int, shown: Str) -> Score {
  if shown.is_empty() { return Score { number, mishaps, figure: none } }
  Score {
    number,
    mishaps,
    figure: Thousandths.read(shown) else panic("a report's figures are numbers"),
  }
}

fn Score.beats(self, other: Score, way: Way) -> Bool {
  if @mishaps != other.mishaps { return @mishaps < other.mishaps }
  if @figure == other.figure { return @number < other.number }
  mine = @figure else return false
  theirs = other.figure else return true
  if way is :most { mine > theirs } else { mine < theirs }
}

spec fn may_precede(first: Score, second: Score, way: Way) -> Bool {
  if first.mishaps != second.mishaps { return first.mishaps < second.mishaps }
  match (first.figure, second.figure) {
    (some(one), some(other)) if one != other => (one > other) == (way is :most)
    (some(_), none) => true
    (none, some(_)) => false
    else => first.number <= second.number
  }
}

// Returns the scores with the best first.
pub fn ranked(take scores: List<Score>, way: Way) -> List<Score> {
  claim is_permutation(result, scores)
  claim every at in 1..result.size { may_precede(result[at - 1], result[at], way) }

  scores.sort_with((one, other) => one.beats(other, way))
  scores
}

test "mishaps decide, then the figure with its sign, and then the number" {
  results = [
    (1, "9.0"),
    (0, ""),
    (0, "-3.0"),
    (0, "2.0"),
    (1, "-9.0"),
    (0, "2.0"),
    (0, ""),
    (0, "10.0"),
  ]
  scores = List.filled_by(results.size, at => Score(at + 1, results[at].0, results[at].1))
  expect ranked(scores, :most).map(score => score.number) == [8, 4, 6, 3, 2, 7, 1, 5]
  expect ranked(scores, :least).map(score => score.number) == [3, 4, 6, 8, 2, 7, 5, 1]
}
