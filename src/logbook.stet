// How a trial began, and what the client has sent in it since, so that it can be sailed again.
import ./helm { Danger, Order, Outcome }
import ./tuning { Adjustment, Tuning }

const max_entries = 1000
const max_length = 7200s

// A confirmation names its order by position among the steering orders, since a replay may hold
// that order under another number.
pub type Action =
  | steer(Order)
  | confirm(order: Size, danger: Danger)
  | standby
  | mark
  | set(Adjustment)

pub data Entry { time: Duration, action: Action }

// What became of a steering order. One that's dropped without a confirmation stays `held`.
pub type Fate = carried_out | held(number: Int) | refused

pub type Logbook {
  is_open: Bool,
  pub readonly heading: F64 = 0.0,
  pub readonly settings: Tuning = Tuning {},
  pub readonly entries: List<Entry> = [],
  pub readonly fates: List<Fate> = [],  // one for each steering order
}

pub fn fate_of(outcome: Outcome) -> Fate {
  claim (result is :carried_out) == (outcome is :obeyed)
  claim if result is :held(number) { outcome is :held(request) and request.number == number }

  match outcome {
    :obeyed => :carried_out
    :held(request) => :held(request.number)
    :needs_wind | :nothing_to_confirm => :refused
  }
}

pub fn Logbook.open(heading: F64, settings: Tuning) -> Logbook {
  Logbook { is_open: true, heading, settings }
}

// Returns one that keeps nothing, for when there's no trial that could be replayed.
pub fn Logbook.closed() -> Logbook { Logbook { is_open: false } }

pub fn Logbook.can_replay(self, length: Duration) -> Bool { @is_open and length <= max_length }

pub fn Logbook.note(edit self, time: Duration, action: Action) {
  if @entries.size >= max_entries { self = Logbook.closed() }
  if @is_open { @entries.push(Entry { time, action }) }
}

pub fn Logbook.note_order(edit self, time: Duration, order: Order, outcome: Outcome) {
  fate = fate_of(outcome)
  if not @is_open or fate is :refused { return }
  @fates.push(fate)
  @note(time, :steer(order))
}

// Notes that the order which was held under this number has been carried out.
pub fn Logbook.note_confirmation(edit self, time: Duration, number: Int, danger: Danger) {
  if not @is_open { return }
  order = @fates.find(:held(number)) else panic("every order that's held has been noted")
  @fates[order] = :carried_out
  @note(time, :confirm(order, danger))
}
