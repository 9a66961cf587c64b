// The fields of the sentences that the server sends.
import ./command { Refusal }
import ./course { Course }
import ./helm { Alarm, Held }
import ./plan { Plan }
import ./ranking { Score }
import ./totals { Figure, Totals }
import ./trial { Trial }
import ./weather { Wind }

pub fn refused(refusal: Refusal) -> Text { "ERROR,{refusal.name.upper_ascii()}" }

pub fn held(request: Held) -> Text { "HELD,{request.number},{request.danger.name.upper_ascii()}" }

pub fn state(outing: Trial, wind: Wind) -> Text {
  yacht = outing.boat
  (mode, target) = steering(outing.pilot.helm.course)
  estimate = outing.pilot.wind.estimate()?.damped
  fields: List<Text> = [
    "STATE",
    "time={seconds(outing.time)}",
    "mode={mode}",
    "target={target}",
    "alarm={alarm_name(outing)}",
    "heading={bearing(yacht.heading())}",
    "speed={fixed(yacht.speed, 2)}",
    "rudder={fixed(yacht.rudder, 1)}",
    "tack={yacht.tack.name.upper_ascii()}",
    "wind_angle={fixed(yacht.wind_angle(wind), 1)}",
    "wind_from={bearing(wind.from)}",
    "wind_speed={fixed(wind.speed, 1)}",
    "pilot_wind_from={estimate.map(known => bearing(known.from)) else ""}",
    "pilot_wind_speed={if_known(estimate?.speed, 1)}",
    "mast_height={fixed(outing.pilot.wind.mast_height, 1)}",
    "wave_period={if_known(outing.pilot.waves.period(), 1)}",
  ]
  fields.join(",")
}

fn steering(ordered: Course?) -> (Text, Text) {
  current = ordered else return ("STANDBY", "")
  angle = current.wind_angle() else return ("COMPASS", bearing(F64(current.heading())))
  ("WIND", fixed(F64(angle), 1))
}

pub fn report(sum: Totals) -> Text { "REPORT,{figures(sum)}" }

pub fn result(plan: Plan, number: Int, mishaps: Int, sum: Totals) -> Text {
  var fields = "RESULT,number={number}"
  for at, choice in plan.combination(number) {
    fields.add(",{plan.settings[at].name}={choice.written}")
  }

  "{fields},mishaps={mishaps},{figures(sum)}"
}

pub fn ranking(best_first: [Score]) -> Text {
  "RANKING,{best_first.map(score => "{score.number}").join(",")}"
}

fn figures(sum: Totals) -> Text {
  Figure.all.map(figure => "{figure.name}={shown(sum, figure)}").join(",")
}

pub fn shown(sum: Totals, figure: Figure) -> Text {
  match figure {
    :seconds => seconds(sum.time)
    :distance => fixed(sum.distance, 1)
    :to_windward => fixed(sum.to_windward, 1)
    :vmg => if_known(sum.vmg(), 3)
    :course_error => if_known(sum.error_rms(), 2)
    :rudder_travel => fixed(sum.rudder_travel, 1)
    :rudder_rms => if_known(sum.rudder_rms(), 2)
    :battery_wh => fixed(sum.watt_hours(), 3)
    :tacks => "{sum.tacks}"
    :gybes => "{sum.gybes}"
    :accidental_gybes => "{sum.accidental_gybes}"
    :missed_tacks => "{sum.missed_tacks}"
  }
}

pub spec fn announces(fields: Str, raised: Alarm?) -> Bool {
  fields.starts_with("ALARM,") and match raised {
    none => fields.ends_with(",alarm=NONE")
    some(:no_wind) => fields.ends_with(",alarm=NO_WIND")
    some(:gybe_risk) => fields.ends_with(",alarm=GYBE_RISK")
    some(:missed_tack) => fields.ends_with(",alarm=MISSED_TACK")
  }
}

pub fn alarm(outing: Trial) -> Text {
  claim announces(result, outing.pilot.helm.alarm())

  "ALARM,time={seconds(outing.time)},alarm={alarm_name(outing)}"
}

fn alarm_name(outing: Trial) -> Text {
  outing.pilot.helm.alarm().map(raised => raised.name.upper_ascii()) else "NONE"
}

fn seconds(time: Duration) -> Text { fixed(time.float_seconds(), 1) }

// Adding zero turns -0 into 0.
fn fixed(value: F64, places: Int) -> Text { (value.round_to(places) + 0.0).to_fixed(places) }

// As in NMEA 0183, a value that isn't known is left empty.
fn if_known(value: F64?, places: Int) -> Text { fixed(value else return "", places) }

fn bearing(angle: F64) -> Text { fixed(angle.round_to(1).floor_mod(360.0), 1) }

expect fixed(-0.04, 1) == "0.0"
expect bearing(359.96) == "0.0"
