import ./analyst { field, number, play, report, sailing, say, send, shows, status }
import ./session { Session }

// Returns that field of each result.
fn column(replies: [Text], name: Str) -> List<Text> {
  replies.filter(reply => reply.starts_with("RESULT,")).map(reply => field(reply, name))
}

const beat = "WIND,0,14 GUST,60,30,6,8 GUST,400,45,8,-5 SHIFT,240,60,0,-10 WAVE,1.5,6,0"

test "each combination gets a result, with the last setting changing fastest" {
  var client = sailing("{beat} START,318 ANGLE,42 RUN,600")
  replies = play(edit client, "SWEEP,MOST,vmg,WIND_DAMPING,120,8,0,WAVE_FILTER,ON,OFF")
  expect column(replies, "number") == ["1", "2", "3", "4", "5", "6"]
  expect column(replies, "wind_damping") == ["120", "120", "8", "8", "0", "0"]
  expect column(replies, "wave_filter") == ["ON", "OFF", "ON", "OFF", "ON", "OFF"]
  expect column(replies, "vmg") == ["4.855", "4.836", "5.010", "4.975", "5.025", "4.958"]
  expect replies[6..] == ["RANKING,5,3,4,6,1,2"]

  figures = "seconds=600.0,distance=2074.6,to_windward=1546.5,vmg=5.010,course_error=2.77,"
    + "rudder_travel=26.5,rudder_rms=4.48,battery_wh=1.377,tacks=0,gybes=0,accidental_gybes=0,"
    + "missed_tacks=0"
  expect replies[2] == "RESULT,number=3,wind_damping=8,wave_filter=ON,mishaps=0,{figures}"
  expect play(edit client, "REPORT") == ["REPORT,{figures}"]
}

test "the example in README.md gets the answers that it shows" {
  var client = Session.new()
  _ = play(edit client, "POLAR,12,40,6.6,60,7.6,90,8.2,120,8.3,150,7.1,180,6.0 WIND,0,12")
  _ = play(edit client, "SHIFT,240,60,0,-10 WAVE,1.5,6,0 START,318 ANGLE,42")
  replies = play(edit client, "RUN,600 SWEEP,MOST,vmg,WIND_DAMPING,120,8")
  expect shows(replies[0], "heading=307.5 speed=6.56 wind_angle=42.5 mast_height=18.0")
  expect column(replies, "vmg") == ["4.726", "4.883"] and replies[3..] == ["RANKING,2,1"]
}

test "going back to the wind angle can be swept, and isn't a mishap" {
  var client = sailing("WIND,0,14 WAVE,1.5,6,0 DROPOUT,100,3 SHIFT,200,120,0,-15")
  _ = play(edit client, "START,318 ANGLE,42 RUN,900")
  state = status(edit client)
  expect field(state, "mode") == "COMPASS" and field(state, "target") == "318.0"
  expect field(report(edit client), "vmg") == "3.086"

  replies = play(edit client, "SWEEP,MOST,vmg,WIND_RESUME,OFF,ON")
  expect column(replies, "wind_resume") == ["OFF", "ON"]
  expect field(replies[0], "vmg") == "3.086" and number(replies[1], "vmg").is_near(5.010, 0.01)
  expect column(replies, "mishaps") == ["0", "0"] and replies.last() == "RANKING,2,1"
}

test "a missed tack is a mishap, even before a mark" {
  var client = sailing("START,318 ANGLE,42 RUN,100 TACK RUN,200")
  whole = play(edit client, "SWEEP,MOST,distance,TURN_RATE,2,4,8")
  expect column(whole, "mishaps") == ["1", "0", "0"]
  expect column(whole, "tacks") == ["0", "1", "1"]
  expect column(whole, "missed_tacks") == ["1", "0", "0"]

  marked = play(edit client, "MARK RUN,100 SWEEP,MOST,distance,TURN_RATE,2,4,8")
  expect column(marked, "distance") == ["389.0", "342.7", "342.9"]
  expect column(marked, "missed_tacks") == ["0", "0", "0"]
  expect column(marked, "mishaps") == ["1", "0", "0"]
  expect marked.last() == "RANKING,3,2,1"
}

test "an accidental gybe is a mishap, even before a mark" {
  var client = sailing("DROPOUT,0,100 SHIFT,0,10,0,-60 START,140 AUTO RUN,60 MARK MARK")
  replies = play(edit client, "SWEEP,MOST,vmg,GAIN,1")
  expect column(replies, "accidental_gybes") == ["0"] and column(replies, "mishaps") == ["1"]
}

test "a replay may hold an order that I didn't, and my confirmation belongs to its own order" {
  var client = sailing("START,210 HEADING,310 RUN,20 HEADING,80 RUN,150")
  first = play(edit client, "SWEEP,MOST,vmg,TURN_RATE,1,8")
  expect column(first, "mishaps") == ["1", "0"] and column(first, "vmg") == ["2.532", "1.509"]
  expect column(first, "tacks") == ["0", "1"] and column(first, "gybes") == ["0", "0"]
  expect first.last() == "RANKING,2,1"

  expect say(edit client, "GYBE") == "HELD,1,GYBE"
  second = play(edit client, "CONFIRM,1 RUN,300 SWEEP,MOST,vmg,TURN_RATE,1,8")
  expect column(second, "mishaps") == ["1", "0"] and column(second, "vmg") == ["0.726", "1.153"]
  expect column(second, "gybes") == ["1", "1"] and column(second, "accidental_gybes") == ["0", "0"]
}

test "a replay repeats my settings apart from the swept ones, and sends no alarm" {
  var client = sailing("WIND,0,14 WAVE,1.5,6,0 DROPOUT,100,20 START,240 VANE RUN,60")
  _ = play(edit client, "SET,GAIN,3 SET,WAVE_FILTER,OFF RUN,50")
  expect say(edit client, "TACK") == "ERROR,NO_WIND"
  _ = play(edit client, "RUN,40 STANDBY RUN,10")

  replies = play(edit client, "SWEEP,LEAST,battery_wh,GAIN,1,3")
  expect column(replies, "mishaps") == ["0", "0"]
  expect column(replies, "battery_wh") == ["0.519", "0.873"]
  expect not replies.any(reply => reply.starts_with("ALARM") or reply.starts_with("STATE"))
  expect field(report(edit client), "battery_wh") == "0.858"
}

test "values are shown as I wrote them, and my held order is still there afterward" {
  var client = sailing("START,215 VANE")
  expect say(edit client, "GYBE") == "HELD,1,GYBE"
  replies = play(edit client, "RUN,29 SWEEP,LEAST,battery_wh,GAIN,2,0.50")
  expect column(replies, "gain") == ["2", "0.50"] and column(replies, "mishaps") == ["0", "0"]
  expect column(replies, "battery_wh") == ["0.065", "0.065"]
  expect column(replies, "gybes") == ["0", "0"] and replies.last() == "RANKING,1,2"
  expect field(status(edit client), "time") == "29.0"
  expect say(edit client, "CONFIRM,1") == "OK"
}

fn values(count: Int) -> Text { List.filled_by(count, at => "{5 + at % 6}").join(",") }

test "a hundred results with an empty figure are ranked by their numbers" {
  var client = sailing("START,270 RUN,10")
  replies = play(edit client, "SWEEP,MOST,course_error,GAIN,{values(10)},DEADBAND,{values(10)}")
  expect column(replies, "course_error") == List.filled(100, "")
  expect replies.last() == "RANKING,{List.filled_by(100, at => "{at + 1}").join(",")}"
}

test "a sweep's fields are checked before anything else" {
  var client = sailing(each("", "START,270", "START,270 CLEAR"))
  many = "GAIN COUNTER_RUDDER TRIM_TIME DEADBAND RUDDER_LIMIT TURN_RATE WIND_DAMPING".words()
    .map(name => "{name},{values(1000)}")
  fields = each(
    "",
    ",MOST",
    ",MOST,vmg",
    ",BEST,vmg,GAIN,1",
    ",most,vmg,GAIN,1",
    ",MOST,speed,GAIN,1",
    ",MOST,mishaps,GAIN,1",
    ",MOST,vmg,1",
    ",MOST,vmg,SPEED,1",
    ",MOST,vmg,GAIN",
    ",MOST,vmg,GAIN,11",
    ",MOST,vmg,GAIN,1,",
    ",MOST,vmg,GAIN,ON",
    ",MOST,vmg,WAVE_FILTER,1",
    ",MOST,vmg,wave_filter,ON",
    ",MOST,vmg,WIND_RESUME,1",
    ",MOST,vmg,GAIN,DEADBAND,1",
    ",MOST,vmg,GAIN,1,DEADBAND",
    ",MOST,vmg,GAIN,1,GAIN,2",
    ",MOST,vmg,GAIN,1,DEADBAND,1,gain,2",
    ",MOST,vmg,GAIN,{values(101)}",
    ",MOST,vmg,GAIN,{values(17)},DEADBAND,{values(6)}",
    ",MOST,vmg,{many.join(",")}",
  )
  expect send(edit client, "SWEEP{fields}") == ["ERROR,BAD_FIELD"]
}

test "a sweep needs a trial" {
  var client = sailing("")
  expect send(edit client, "SWEEP,MOST,vmg,GAIN,1") == ["ERROR,NOT_STARTED"]
}

test "a trial of up to two hours can be replayed" {
  var client = sailing("START,270 AUTO RUN,3600 RUN,3600")
  replies = play(edit client, "SWEEP,MOST,vmg,GAIN,1")
  expect column(replies, "seconds") == ["7200.0"] and replies.last() == "RANKING,1"
  _ = play(edit client, "RUN,0.1")
  expect send(edit client, "SWEEP,MOST,vmg,GAIN,1") == ["ERROR,CANNOT_REPLAY"]
  expect say(edit client, "START,270") == "OK" and say(edit client, "SWEEP,MOST,vmg,GAIN,1") == "OK"
}

test "a thousand sentences can be replayed, and the trial sails on after more" {
  var client = sailing("START,140 {"AUTO ".repeat(999)}")
  expect say(edit client, "GYBE") == "HELD,1,GYBE"
  for fields in "STATUS REPORT RUN,1 CONFIRM,2 SET,GAIN,11 SWEEP,MOST,vmg,GAIN,1".words() {
    _ = say(edit client, fields)
  }

  expect say(edit client, "SWEEP,MOST,vmg,GAIN,1") == "OK"

  last = each("STANDBY", "AUTO", "CONFIRM,1", "MARK", "SET,GAIN,1")
  expect say(edit client, last) == "OK"
  expect (field(status(edit client), "mode") == "STANDBY") == (last == "STANDBY")
  expect send(edit client, "SWEEP,MOST,vmg,GAIN,1") == ["ERROR,CANNOT_REPLAY"]

  _ = play(edit client, "AUTO")
  expect say(edit client, "GYBE") == "HELD,2,GYBE"
  _ = play(edit client, "CONFIRM,2 RUN,1 START,270 SWEEP,MOST,vmg,GAIN,1")
}

test "a trial can't be replayed once a table or the weather has been accepted in it" {
  var client = sailing("START,270")
  expect say(edit client, "GUST,5,0,1,1") == "ERROR,BAD_FIELD"
  expect say(edit client, "SWEEP,MOST,vmg,GAIN,1") == "OK"

  change = each(
    "WIND,0,12",
    "GUST,5,1,1,1",
    "SHIFT,5,1,1,1",
    "WAVE,1,6,0",
    "DROPOUT,5,1",
    "CLEAR",
    "POLAR,30,45,6",
  )
  _ = play(edit client, "{change} RUN,1")
  expect send(edit client, "SWEEP,MOST,vmg,GAIN,1") == ["ERROR,CANNOT_REPLAY"]
  _ = play(edit client, "START,270 SWEEP,MOST,vmg,GAIN,1")
}

test "a wave that doesn't fit in the table doesn't spoil a replay" {
  var client = sailing("{"WAVE,0.1,6,0 ".repeat(32)} START,270")
  expect say(edit client, "WAVE,1,6,0") == "ERROR,TABLE_FULL"
  expect say(edit client, "SWEEP,MOST,vmg,GAIN,1") == "OK"
}
