// A trial that's being sailed again from its logbook, with some of the settings swept.
import ./helm { Danger }
import ./logbook { Action, Fate, Logbook }
import ./polar { Polar }
import ./totals { Totals }
import ./trial { Trial }
import ./tuning { Adjustment, Tuning }
import ./weather { Weather }

// What a replay is made from. `length` is how long the trial has lasted.
pub data Original { book: read Logbook, length: Duration, speeds: read Polar, sky: read Weather }

pub type Replay {
  pub readonly outing: Trial,
  settings: Tuning,
  swept: List<Adjustment>,
  next_entry: Size = 0,
  fates: List<Fate> = [],  // one for each steering order so far
  mishaps_before_mark: Int = 0,
}

pub fn Replay.new(original: Original, take swept: List<Adjustment>) -> Replay {
  settings = overruled(original.book.settings, swept)
  outing = Trial.new(original.book.heading, original.speeds, original.sky, settings)
  Replay { outing, settings, swept }
}

fn overruled(take settings: Tuning, swept: [Adjustment]) -> Tuning {
  for adjustment in swept { settings.adjust(adjustment) }
  settings
}

// Sails on by up to that many steps, and returns whether the replay is over.
pub fn Replay.advance(edit self, original: Original, steps: Int) -> Bool {
  for _ in 0..steps {
    while original.book.entries.get(@next_entry) is some(entry) and entry.time <= @outing.time {
      @repeat(entry.action)
      @next_entry += 1
    }

    if @outing.time >= original.length { return true }
    @outing.step(original.speeds, original.sky, @settings)
  }

  false
}

fn Replay.repeat(edit self, action: Action) {
  match action {
    :steer(order) => @fates.push(logbook.fate_of(@outing.pilot.helm.order(order)))
    :confirm(order, danger) => @confirm(order, danger)
    :standby => @outing.pilot.helm.standby()
    :mark => {
      @mishaps_before_mark += accidents(@outing.totals)
      @outing.reset_totals()
    }
    :set(adjustment) => @settings = overruled(@settings, [adjustment] + @swept)
  }
}

// Does nothing unless the pilot is holding that very order, and for that reason.
fn Replay.confirm(edit self, order: Size, danger: Danger) {
  request = @outing.pilot.helm.held else return
  if @fates[order] != :held(request.number) or request.danger != danger { return }
  if @outing.pilot.helm.confirm(request.number) is :obeyed { @fates[order] = :carried_out }
}

fn accidents(sum: Totals) -> Int { sum.missed_tacks + sum.accidental_gybes }

// Counts what went wrong in a replay that's over, or went otherwise than in the trial.
pub fn Replay.mishaps(self, book: Logbook) -> Int {
  var count = @mishaps_before_mark + accidents(@outing.totals)
  for order, fate in book.fates {
    if (fate is :carried_out) != (@fates[order] is :carried_out) { count += 1 }
  }

  count
}
