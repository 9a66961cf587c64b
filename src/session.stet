// All that one client has told the server, and what each of its sentences does.
import ./command { Command, Refusal }
import ./polar { Polar }
import ./sentence
import ./weather { Weather }

pub type Session { polar: Polar, weather: Weather }

pub fn Session.new() -> Session { Session { polar: Polar.new(), weather: Weather.new() } }

// Acts on a line, and returns the fields of the reply.
pub fn Session.handle(edit self, line: [u8]) -> Text {
  body = sentence.read(line) else return refused(:bad_checksum)
  @obey(command.parse(body)) catch refusal { refused(refusal) }
}

fn refused(refusal: Refusal) -> Text { "ERROR,{refusal.name.upper_ascii()}" }

fn Session.obey(edit self, take request: Command) -> Text fails Refusal {
  match take request {
    :polar(row) => if not @polar.put(row) { fail Refusal.table_full }
    :wind(wind) => @weather.set_wind(wind)
    :wind_change(change) => if not @weather.add_change(change) { fail Refusal.table_full }
    :clear => @weather = Weather.new()
  }

  "OK"
}
