// What a client has asked to sweep.
import ./totals { Figure }
import ./tuning { Adjustment }

// Whether more of the figure is better, or less.
pub type Way = most | least

// One value of a swept setting. `written` is how the client spelled it.
pub data Choice { written: Text, adjustment: Adjustment }

// `name` is in lower case.
pub data Swept { name: Text, choices: List<Choice> }

pub data Plan { way: Way, figure: Figure, settings: List<Swept> }

pub fn Plan.combination_count(self) -> Int {
  var count = 1
  for setting in @settings { count *= setting.choices.size }
  count
}

// Returns a choice for each setting. Combinations are numbered from 1, and the last setting changes
// fastest.
pub fn Plan.combination(self, number: Int) -> List<Choice> {
  var chosen = List<Choice>(), rest = number - 1
  for setting in reverse @settings {
    chosen.insert(0, setting.choices[rest % setting.choices.size])
    rest /= setting.choices.size
  }

  chosen
}
