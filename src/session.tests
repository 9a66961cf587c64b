import ./analyst { field, framed, number, play, sailing, say, send, send_line, status }
import ./tuning { Setting }
import ./replay { Replay }
import ./voyage { Act, Bearing, Events, Percent, carry_on, repeatable, watch }

test "a row of boat speeds is checked as it comes in" {
  var client = Session.new()
  expect say(edit client, "POLAR,10,45,6,90,7.5") == "OK"

  before = copy client
  row = each(
    "",
    ",10",
    ",10,45",
    ",0,45,6",
    ",10,181,6",
    ",10,45,-1",
    ",10,45,nan",
    ",10,90,6,45,6",
  )
  expect say(edit client, "POLAR{row}") == "ERROR,BAD_FIELD"
  expect client == before
}

test "a sentence that isn't one of the pilot's is refused" {
  var client = Session.new()
  expect say(edit client, each("", "polar,10,45,6", "REEF")) == "ERROR,UNKNOWN_COMMAND"
  expect send_line(edit client, each("$*00", "$A*41")) == ["ERROR,UNKNOWN_COMMAND"]
}

test "weather is checked as it comes in" {
  var client = Session.new()
  fields = each(
    "WIND,361,10",
    "WIND,0,-1",
    "WIND,0",
    "GUST,0,0,5,0",
    "GUST,-1,10,5,0",
    "GUST,0.05,10,5,0",
    "GUST,900000000000000000,10,5,0",
    "SHIFT,0,10,5,181",
    "WAVE,1,1,0",
    "WAVE,5,3,0",
    "CLEAR,1",
  )
  expect say(edit client, fields) == "ERROR,BAD_FIELD"
  expect client == Session.new()
}

test "a full table of gusts can be cleared" {
  var client = Session.new()
  for start in 0..1000 { expect say(edit client, "GUST,{start},10,5,0") == "OK" }
  expect say(edit client, "SHIFT,0,10,5,0") == "ERROR,TABLE_FULL"
  expect say(edit client, "CLEAR") == "OK"
  expect client == Session.new()
}

test "a trial needs a table of speeds, and a run needs a trial" {
  var client = Session.new()
  expect say(edit client, "START,90") == "ERROR,NO_POLAR"
  expect say(edit client, each("RUN,10", "STATUS", "REPORT", "MARK", "AUTO", "CONFIRM,1"))
    == "ERROR,NOT_STARTED"
}

test "the boat starts at the speed that her table gives" {
  var client = sailing("START,90")
  state = status(edit client)
  expect field(state, "speed") == "8.20"
  expect field(state, "wind_angle") == "-90.0"
  expect field(state, "tack") == "PORT"
}

test "a run reports at each interval and at its end" {
  var client = sailing("START,90 RUN,0.1")
  expect play(edit client, "RUN,25,10").map(state => number(state, "time")) == [10.1, 20.1, 25.1]
  expect say(edit client, each("RUN", "RUN,0", "RUN,3600.1", "RUN,10,0")) == "ERROR,BAD_FIELD"
}

test "how a run is divided makes no difference" {
  var whole = sailing("GUST,5,20,6,10 START,90 RUN,60")
  var pieces = sailing("GUST,5,20,6,10 START,90 RUN,0.1 RUN,30,1 STATUS RUN,29.9")
  expect whole == pieces
}

const changeable = "WAVE,1.5,7,0 GUST,5,30,5,10 SHIFT,20,20,0,-15 DROPOUT,12,4"

// Returns a session that has sailed a trial in other weather, with the same settings.
fn after_another_trial(acts: [Act]) -> Session {
  var client = sailing("WIND,90,20 WAVE,2,9,100 DROPOUT,30,900 START,200 VANE")
  for act in acts {
    if act is not :set(_, _) { _ = say(edit client, act.fields()) }
  }

  _ = play(edit client, "CLEAR WIND,0,12")
  client
}

test "the same sentences get the same answers, whatever came before or was refused between" (
  earlier: List<Act>,
  acts: List<Act>,
) {
  var fresh = sailing(changeable), used = after_another_trial(earlier)
  _ = play(edit used, changeable)
  for fields in ["START,140"] + acts.map(act => act.fields()) + ["RUN,20,1", "REPORT"] {
    expect send(edit fresh, fields) == send(edit used, fields)
    for aside in ["STATUS", "REPORT", "CONFIRM,0", "SET,GAIN,11", "WAVE,5,3,0"] {
      _ = send(edit used, aside)
    }
  }
}

test "any orders and settings meet the same wind" (start: Bearing, acts: List<Act>) {
  var idle = sailing("{changeable} START,0"), busy = sailing("{changeable} START,{start}")
  for act in acts {
    for reply in watch(edit busy, :act(act)) {
      if not reply.starts_with("STATE") { continue }
      expected = play(edit idle, "RUN,0.1").last() else panic("a run ends with a state")
      for name in ["time", "wind_from", "wind_speed"] {
        expect field(reply, name) == field(expected, name)
      }
    }
  }
}

test "a replay with nothing swept ends just as the trial did" (
  start: Bearing,
  earlier: Events,
  events: Events,
) {
  var client = sailing("{changeable} START,0")
  _ = carry_on(edit client, repeatable(earlier))
  _ = play(edit client, "START,{start}")
  _ = carry_on(edit client, each([], [:act(:gybe), :confirm]) + repeatable(events))
  outing = client.trial else panic("the trial has started")

  original = client.original()
  var again = Replay.new(original, [])
  while not again.advance(original, 7) {}
  expect again.outing == outing
}

type Nonzero = u8 where it > 0
type Damage = flip(Nonzero) | insert(Nonzero) | drop | cut_off

fn damaged(line: [u8], at: Size, damage: Damage) -> List<u8> {
  var bytes = copy line
  match damage {
    :flip(bits) => bytes[at] = bytes[at] ^ bits
    :insert(byte) => bytes.insert(at, byte)
    :drop => _ = bytes.remove(at)
    :cut_off => bytes.truncate(at)
  }

  bytes
}

// The checksum's letters may be in either case, so that's the one change that isn't damage.
fn expect_damage_ignored(client: Session, fields: Str, line: [u8]) {
  intact = framed(fields)
  digits = intact.size - 2
  var receiver = copy client, expected = copy client
  answer = send_line(edit receiver, line)
  if line.starts_with(intact[..digits]) and line.equals_no_case_ascii(intact) {
    expect answer == send(edit expected, fields)
  } else {
    expect answer == ["ERROR,BAD_CHECKSUM"]
  }

  expect receiver == expected
}

fn with_gybe_held() -> Session {
  var client = sailing("START,140 VANE RUN,1")
  expect say(edit client, "GYBE") == "HELD,1,GYBE"
  client
}

test "a damaged sentence changes nothing, not even an order that's held" (
  act: Act,
  damage: Damage,
) {
  client = with_gybe_held()
  for fields in [act.fields(), "STANDBY", "CONFIRM,1", "START,0", "CLEAR"] {
    line = framed(fields)
    for at in 0..line.size {
      expect_damage_ignored(client, fields, damaged(line, at, damage))
    }
  }
}

test "no other byte will do for the dollar, the star or a digit of the checksum" {
  client = with_gybe_held()
  fields = each("STANDBY", "CONFIRM,1", "START,0", "CLEAR", "AUTO", "TURN,10")
  line = framed(fields)
  for at in [0, line.size - 3, line.size - 2, line.size - 1] {
    for bits in 1..256 {
      expect_damage_ignored(client, fields, damaged(line, at, :flip(u8(bits))))
    }
  }
}

test "any fields get an answer" (verb: Percent, fields: List<Text>) {
  verbs =
    "POLAR WIND GUST SHIFT WAVE DROPOUT SET START HEADING ANGLE TURN CONFIRM SWEEP".words().list()
  var client = sailing("START,90")
  reply = say(edit client, "{verbs[verb % verbs.size]},{fields.join(",")}")
  expect reply == "OK" or reply.starts_with("ERROR,") or reply.starts_with("HELD,")
  _ = play(edit client, "RUN,1")
}

test "the wildest weather, boat and settings still give numbers" {
  var client = sailing("POLAR,0.1,0,60 POLAR,100,0,60,180,{each(0, 60)} WIND,0,100")
  is_high = each(false, true)
  for setting in Setting.all {
    value = if is_high { setting.high } else { setting.low }
    _ = play(edit client, "SET,{setting.name.upper_ascii()},{value}")
  }

  for count in 0..16 {
    _ = play(edit client, "WAVE,30,12,{count * 20} WAVE,0.89,2,30 GUST,{count * 5},0.2,100,180")
  }

  for state in play(edit client, "START,45 VANE RUN,600,10") {
    if state.starts_with("ALARM") { continue }
    expect 0.0 <= number(state, "heading") < 360.0
    expect 0.0 <= number(state, "speed") <= 60.0
    expect number(state, "rudder").abs() <= 30.0
  }
}
