// Every trial meets the same weather, and the same sentences always get the same answers.
import ../analyst { field, number, play, sailing, say, send }
import ../session { Session }
import ../voyage { Act, Bearing, changeable, gusty, watch }

test "how a run is divided makes no difference" {
  var whole = sailing("GUST,5,20,6,10 START,90 RUN,60")
  var pieces = sailing("GUST,5,20,6,10 START,90 RUN,0.1 RUN,30,1 STATUS RUN,29.9")
  expect whole == pieces
}

test "trials with different settings meet the same wind" {
  var client = sailing(gusty)
  first = play(edit client, "START,315 VANE RUN,100,1")
  second = play(edit client, "SET,GAIN,3 START,315 VANE TACK RUN,100,1")
  name = each("wind_from", "wind_speed")
  expect first.map(state => number(state, name)) == second.map(state => number(state, name))
}

test "a new trial keeps nothing from the last" {
  var used = sailing("{gusty} START,200 VANE TACK RUN,100 START,315 VANE RUN,20")
  expect used == sailing("{gusty} START,315 VANE RUN,20")
}

test "any orders and settings meet the same wind" (start: Bearing, acts: List<Act>) {
  var idle = sailing("{changeable} START,0"), busy = sailing("{changeable} START,{start}")
  for act in acts {
    for reply in watch(edit busy, :act(act)) {
      if not reply.starts_with("STATE") { continue }
      expected = play(edit idle, "RUN,0.1").last() else panic("a run ends with a state")
      for name in ["time", "wind_from", "wind_speed"] {
        expect field(reply, name) == field(expected, name)
      }
    }
  }
}

// Returns a session that has sailed a trial in other weather, with the same settings.
fn after_another_trial(acts: [Act]) -> Session {
  var client = sailing("WIND,90,20 WAVE,2,9,100 DROPOUT,30,900 START,200 VANE")
  for act in acts {
    if act is not :set(_, _) { _ = say(edit client, act.fields()) }
  }

  _ = play(edit client, "CLEAR WIND,0,12")
  client
}

test "the same sentences get the same answers, whatever came before or was refused between" (
  earlier: List<Act>,
  acts: List<Act>,
) {
  var fresh = sailing(changeable), used = after_another_trial(earlier)
  _ = play(edit used, changeable)
  for fields in ["START,140"] + acts.map(act => act.fields()) + ["RUN,20,1", "REPORT"] {
    expect send(edit fresh, fields) == send(edit used, fields)
    for aside in ["STATUS", "REPORT", "CONFIRM,0", "SET,GAIN,11", "WAVE,5,3,0"] {
      _ = send(edit used, aside)
    }
  }
}
