// A trial that's being sailed again from its logbook, with some of the settings swept.
import ./helm { Danger, Helm }
import ./logbook { Action, Fate, Logbook }
import ./polar { Polar }
import ./totals { Totals }
import ./trial { Trial }
import ./tuning { Adjustment, Tuning }
import ./weather { Weather }

// What a replay is made from. `length` is how long the trial has lasted.
pub data Original { book: read Logbook, length: Duration, speeds: read Polar, sky: read Weather }

pub type Replay {
  pub readonly outing: Trial,
  settings: Tuning,
  swept: List<Adjustment>,
  next_entry: Size = 0,
  fates: List<Fate> = [],  // one for each steering order so far
  mishaps_before_mark: Int = 0,
}

pub fn Replay.new(original: Original, take swept: List<Adjustment>) -> Replay {
  settings = overruled(original.book.settings, swept)
  outing = Trial.new(original.book.heading, original.speeds, original.sky, settings)
  Replay { outing, settings, swept }
}

fn overruled(take settings: Tuning, swept: [Adjustment]) -> Tuning {
  for adjustment in swept { settings.adjust(adjustment) }
  settings
}

// Sails on by up to that many steps, and returns whether the replay is over.
pub fn Replay.advance(edit self, original: Original, steps: Int) -> Bool {
  // It does only what the logbook has.
  claim before Replay.repeat(_, action) {
    any entry in original.book.entries { identical(entry.action, action) }
  }

  claim never uses Helm.confirm except [Replay.repeat]

  for _ in 0..steps {
    while original.book.entries.get(@next_entry) is some(entry) and entry.time <= @outing.time {
      @repeat(entry.action)
      @next_entry += 1
    }

    if @outing.time >= original.length { return true }
    @outing.step(original.speeds, original.sky, @settings)
  }

  false
}

fn Replay.repeat(edit self, action: Action) {
  // A held order is carried out only by my confirmation of that order, for the same reason.
  claim before Helm.confirm(_, number) {
    action is :confirm(order, danger)
      and (old @fates).get(order) == :held(number)
      and (old @outing.pilot.helm.held)?.danger == danger
  }

  claim if @outing.pilot.helm.may_gybe() and not (old @outing.pilot.helm).may_gybe() {
    action is :confirm(_, _)
  }

  // And such a confirmation always does, for a pilot that has the wind.
  claim if action is :confirm(order, danger) and old @outing.pilot.helm.held is some(request) {
    if (old @fates).get(order) == :held(request.number)
        and request.danger == danger
        and @outing.pilot.helm.view.wind is not none {
      @fates.get(order) == :carried_out and @outing.pilot.helm.held is none
    }
  }

  // An order's fate is the pilot's own answer to it.
  claim if action is :steer(order) {
    last Helm.order(_, order) returned outcome and @fates == old @fates + [logbook.fate_of(outcome)]
  }

  match action {
    :steer(order) => @fates.push(logbook.fate_of(@outing.pilot.helm.order(order)))
    :confirm(order, danger) => @confirm(order, danger)
    :standby => @outing.pilot.helm.standby()
    :mark => {
      @mishaps_before_mark += accidents(@outing.totals)
      @outing.reset_totals()
    }
    :set(adjustment) => @settings = overruled(@settings, [adjustment] + @swept)
  }
}

// Does nothing unless the pilot is holding that very order, and for that reason.
fn Replay.confirm(edit self, order: Size, danger: Danger) {
  request = @outing.pilot.helm.held else return
  if @fates[order] != :held(request.number) or request.danger != danger { return }
  if @outing.pilot.helm.confirm(request.number) is :obeyed { @fates[order] = :carried_out }
}

fn accidents(sum: Totals) -> Int { sum.missed_tacks + sum.accidental_gybes }

// Counts what went wrong in a replay that's over, or went otherwise than in the trial.
pub fn Replay.mishaps(self, book: Logbook) -> Int {
  var count = @mishaps_before_mark + accidents(@outing.totals)
  for order, fate in book.fates {
    if (fate is :carried_out) != (@fates[order] is :carried_out) { count += 1 }
  }

  count
}
