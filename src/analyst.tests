// Helpers for tests that talk to a session as an analyst would.
import ./angles
import ./sentence
import ./session { Session }

pub fn framed(fields: Str) -> Text { sentence.write(fields).trim_suffix("\r\n") }

// Returns the fields of every sentence that answers the line.
pub fn send_line(edit client: Session, line: [u8]) -> List<Text> {
  var answer = client.handle(line)
  var sentences = answer.sentences
  while answer.rest is some(progress) {
    answer = client.resume(progress)
    sentences.extend(answer.sentences)
  }

  sentences
}

pub fn send(edit client: Session, fields: Str) -> List<Text> {
  send_line(edit client, framed(fields))
}

// Returns the sentence that ends the answer.
pub fn say(edit client: Session, fields: Str) -> Text {
  send(edit client, fields).last() else panic("no answer")
}

// Sends each of the script's words, which must all be accepted, and returns the other replies.
pub fn play(edit client: Session, script: Str) -> List<Text> {
  var replies = List<Text>()
  for fields in script.words() {
    var answer = send(edit client, fields)
    if answer.pop() is some(last) and last != "OK" { panic("{fields} was answered with {last}") }
    replies.append(answer)
  }

  replies
}

// Returns a session that has a table of speeds and a northerly of 12 knots, and then the script.
pub fn sailing(script: Str) -> Session {
  var client = Session.new()
  _ = play(edit client, "POLAR,6,42,4.4,60,5.4,90,5.9,120,5.4,150,4.1,180,3.2")
  _ = play(edit client, "POLAR,12,40,6.6,60,7.6,90,8.2,120,8.3,150,7.1,180,6.0")
  _ = play(edit client, "POLAR,20,38,7.1,60,8.3,90,9.6,120,11.2,150,10.4,180,8.6")
  _ = play(edit client, "WIND,0,12 {script}")
  client
}

// Plays the script, and returns the state that it ends in.
pub fn status(edit client: Session, script: Str = "") -> Text {
  play(edit client, "{script} STATUS").last() else panic("no state")
}

// Plays the script, and returns the report that it ends with.
pub fn report(edit client: Session, script: Str = "") -> Text {
  play(edit client, "{script} REPORT").last() else panic("no report")
}

// The same, on a session of its own.
pub fn report_on(script: Str) -> Text {
  var client = sailing(script)
  report(edit client)
}

// Plays the script, and returns the time and the name of each alarm that comes.
pub fn alarms(edit client: Session, script: Str) -> List<Text> {
  play(edit client, script)
    .filter(reply => reply.starts_with("ALARM"))
    .map(reply => "{field(reply, "time")} {field(reply, "alarm")}")
}

// Sails for two minutes, and returns where the boat ends up and how the boom swung on the way.
pub fn outcome(edit client: Session) -> Text {
  var tack = field(status(edit client), "tack"), swings = ""
  for state in play(edit client, "RUN,120,0.1") {
    if state.starts_with("ALARM") or field(state, "tack") == tack { continue }
    tack = field(state, "tack")
    swings.add(if number(state, "wind_angle").abs() < 90.0 { "tack " } else { "gybe " })
  }

  "{swings}{number(status(edit client), "heading").round()}"
}

pub fn field(reply: Str, name: Str) -> Text {
  reply.split(',').filter_map(each_field => each_field.strip_prefix("{name}=")).first()
    else panic("{reply} has no {name}")
}

pub fn number(reply: Str, name: Str) -> F64 {
  field(reply, name).to_float() else panic("{name} isn't a number in {reply}")
}

// Returns whether the reply has each of the `name=value` words, in any order.
pub fn shows(reply: Str, fields: Str) -> Bool {
  fields.words().all(wanted => reply.split(',').has(wanted))
}

pub data Hold { number: Text, reason: Text }

// Returns none unless the answer is a `HELD`.
pub fn hold_in(answer: Str) -> Hold? {
  ["HELD", held, reason] = answer.split(',').list() else return none
  Hold { number: held, reason }
}

pub fn is_heading(state: Str, heading: F64, tolerance: F64) -> Bool {
  angles.signed(number(state, "heading") - heading).abs() <= tolerance
}
