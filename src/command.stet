// Turns the body of a sentence into a command. Every number's range is checked here.
import ./polar { Point, Row }
import ./sentence

pub type Command = | polar(Row)

// Why a sentence wasn't acted on. A client is sent the case's name in capitals.
pub type Refusal = bad_checksum | unknown_command | bad_field | table_full

pub fn parse(body: [u8]) -> Command fails Refusal {
  text = body.utf8() else fail Refusal.unknown_command
  fields = text.split(',').list()
  if fields.size < 2 or fields[0] != sentence.address { fail Refusal.unknown_command }
  parse_fields(fields[1], fields[2..])
}

fn parse_fields(verb: Str, fields: [Str]) -> Command fails Refusal {
  match verb {
    "POLAR" => :polar(polar_row(fields))
    else => fail Refusal.unknown_command
  }
}

fn number(field: Str, low: F64, high: F64) -> F64 fails Refusal {
  if field.to_float() is some(value) and low <= value <= high { return value }
  fail Refusal.bad_field
}

fn polar_row(fields: [Str]) -> Row fails Refusal {
  if fields.size % 2 == 0 { fail Refusal.bad_field }
  var points = List<Point>()
  for pair in fields[1..].chunks(2) {
    points.push(Point { angle: number(pair[0], 0.0, 180.0), speed: number(pair[1], 0.0, 60.0) })
  }

  Row.of(number(fields[0], 0.1, 100.0), points) else fail Refusal.bad_field
}
