// These tests compare each result of a sweep with a replay that's sailed by hand, in sentences.
import ./analyst { field, hold_in, number, play, report, sailing, say }
import ./helm { Held, Order, Outcome }
import ./polar { Point, Row }
import ./session { Session }
import ./voyage { Bearing, Event, Events, carry_on, repeatable }
import ./weather { Wind }

fn accidents_so_far(edit client: Session) -> F64 {
  totals = report(edit client)
  number(totals, "missed_tacks") + number(totals, "accidental_gybes")
}

// The answers to one steering order, which become OK once it's confirmed.
data Answers { mine: Text, by_hand: Text }

// Repeats my exchanges on a session that has started, and returns the end of the result.
fn by_hand(edit client: Session, exchanges: [(Text, Text)], swept: [Str]) -> Text {
  var orders = List<Answers>(), mishaps = 0.0
  for (fields, answer) in exchanges {
    if answer.starts_with("ERROR") { continue }
    match fields.split(',').list() {
      ["SET", name, _] => if not swept.has(name) { _ = play(edit client, fields) }
      ["RUN", _] | ["STANDBY"] => _ = play(edit client, fields)
      ["MARK"] => {
        mishaps += accidents_so_far(edit client)
        _ = play(edit client, fields)
      }
      ["CONFIRM", mine] => {
        edit order = orders.first_where(order => hold_in(order.mine)?.number == mine)
          else panic("I confirmed an order that was held")
        if hold_in(order.by_hand) is some(hold) and hold_in(order.mine)?.reason == hold.reason {
          order.by_hand = say(edit client, "CONFIRM,{hold.number}")
        }

        order.mine = "OK"
      }
      else => orders.push(Answers { mine: answer, by_hand: say(edit client, fields) })
    }
  }

  mishaps += accidents_so_far(edit client)
  mishaps += F64(orders.count(order => (order.mine == "OK") != (order.by_hand == "OK")))
  "mishaps={mishaps},{report(edit client).trim_prefix("REPORT,")}"
}

// Drawn events are seldom confirmations that find something held, so half of the voyages add them.
fn with_confirmations(events: [Event]) -> List<Event> {
  var confirmed = List<Event>()
  for event in events { confirmed.extend([event, :confirm, :act(:run(14))]) }
  confirmed
}

// In about a knot of wind, some replays have it while others don't.
test "each result is what I'd get by sailing that replay by hand, and the sweep changes nothing" (
  start: Bearing,
  events: Events,
) {
  weather = each("WAVE,1.5,7,0 SHIFT,20,20,0,-25 DROPOUT,30,9", "WIND,0,1.05 WAVE,0.5,5,20")
  setup = "{weather} SET,GAIN,2 SET,TURN_RATE,5"
  var client = sailing("{setup} START,{start}")
  drawn = repeatable(events)
  exchanges =
    carry_on(edit client, if each(false, true) { with_confirmations(drawn) } else { drawn })

  before = copy client
  results = play(edit client, "SWEEP,MOST,vmg,TURN_RATE,1,20,WIND_DAMPING,0")
  expect client == before and results.size == 3
  for at, rate in [1, 20] {
    var other = sailing("{setup} SET,TURN_RATE,{rate} SET,WIND_DAMPING,0 START,{start}")
    rest = by_hand(edit other, exchanges, ["TURN_RATE", "WIND_DAMPING"])
    expect results[at] == "RESULT,number={at + 1},turn_rate={rate},wind_damping=0,{rest}"
  }
}

test "a replay keeps its swept value for going back to the wind, whatever I set" (
  start: Bearing,
  events: Events,
) {
  weather = "WAVE,1.5,7,0 SHIFT,20,20,0,-25 DROPOUT,1,5 DROPOUT,15,9 DROPOUT,40,20"
  var client = sailing("{weather} START,{start}")
  exchanges = carry_on(edit client, [Event.act(:vane)] + with_confirmations(repeatable(events)))
  results = play(edit client, "SWEEP,MOST,vmg,WIND_RESUME,OFF,ON")
  for at, value in ["OFF", "ON"] {
    var other = sailing("{weather} SET,WIND_RESUME,{value} START,{start}")
    rest = by_hand(edit other, exchanges, ["WIND_RESUME"])
    expect results[at] == "RESULT,number={at + 1},wind_resume={value},{rest}"
  }
}

test "an order that I never confirmed is a mishap in a replay that obeys it" {
  var client = sailing("SET,TURN_RATE,1 START,210 HEADING,310 RUN,20")
  expect say(edit client, "HEADING,80") == "HELD,1,GYBE"
  (ending, mishaps) = each(("", "1"), ("CONFIRM,1", "0"))
  result = play(edit client, "{ending} RUN,150 SWEEP,MOST,vmg,TURN_RATE,8")[1]
  expect field(result, "mishaps") == mishaps
  expect field(result, "tacks") == "1" and field(result, "gybes") == "0"
}

fn held_as(held_number: Int, order: Order, danger: Danger) -> Outcome {
  :held(Held { number: held_number, order, danger, time_left: 30s })
}

// Returns whether a replay of the logbook's first moment engages the pilot. She's on a broad reach
// in a northerly of that speed.
fn engages(book: Logbook, wind_speed: F64) -> Bool {
  var speeds = Polar.new(), sky = Weather.new()
  _ = speeds.put(Row.of(12.0, [Point { angle: 45.0, speed: 6.0 }]) else panic("that's a row"))
  sky.set_wind(Wind { from: 0.0, speed: wind_speed })

  original = Original { book, length: 0s, speeds, sky }
  var again = Replay.new(original, [])
  expect again.advance(original, 1)
  again.outing.pilot.helm.course is not none
}

test "my confirmation doesn't cover the same order if it's held for another reason" {
  danger = each(Danger.all)
  var book = Logbook.open(140.0, Tuning {})
  book.note_order(0s, :heading(220), held_as(7, :heading(220), danger))
  book.note_confirmation(0s, 7, danger)
  expect engages(book, 12.0) == (danger is :gybe)
  expect engages(book, 0.0) == (danger is :no_wind)
}

// In a calm the replay refuses the tack, and so goes on holding the heading as its number 1.
test "my confirmation doesn't cover an earlier order that the replay is still holding" {
  var book = Logbook.open(140.0, Tuning {})
  book.note_order(0s, :heading(150), :obeyed)
  book.note_order(0s, :tack, held_as(1, :tack, :no_wind))
  book.note_confirmation(0s, 1, :no_wind)
  expect not engages(book, 0.0)
}
