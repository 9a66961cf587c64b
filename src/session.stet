// All that one client has told the server, and what each of its sentences does.
import ./command { Command, Refusal, Run }
import ./polar { Polar }
import ./reply
import ./sentence
import ./tick
import ./trial { Trial }
import ./weather { Weather }

const steps_per_batch = 100

pub type Session { polar: Polar, weather: Weather, trial: Trial? = none }

// `sentences` has the fields of each sentence to send. If `rest` is set, the answer isn't complete,
// and the caller passes that to `resume` before it handles another line.
pub data Answer { sentences: List<Text>, rest: Progress? = none }

pub type Progress { run: Run, elapsed: Duration }

pub fn Session.new() -> Session { Session { polar: Polar.new(), weather: Weather.new() } }

pub fn Session.handle(edit self, line: [u8]) -> Answer {
  body = sentence.read(line) else return refuse(:bad_checksum)
  @obey(command.parse(body)) catch refusal { refuse(refusal) }
}

fn refuse(refusal: Refusal) -> Answer { Answer { sentences: [reply.refused(refusal)] } }

fn Session.obey(edit self, take request: Command) -> Answer fails Refusal {
  match take request {
    :polar(row) => if not @polar.put(row) { fail Refusal.table_full }
    :wind(wind) => @weather.set_wind(wind)
    :wind_change(change) => if not @weather.add_change(change) { fail Refusal.table_full }
    :wave(wave) => if not @weather.add_wave(wave) { fail Refusal.table_full }
    :dropout(period) => if not @weather.add_dropout(period) { fail Refusal.table_full }
    :clear => @weather = Weather.new()
    :start(heading) => {
      if @polar.is_empty() { fail Refusal.no_polar }
      @trial = Trial.new(heading, @polar, @weather)
    }
    :status => {
      outing = @trial else fail Refusal.not_started
      return Answer { sentences: [reply.state(outing, @weather.wind(outing.time)), "OK"] }
    }
    :run(run) => {
      if @trial is none { fail Refusal.not_started }
      return Answer { sentences: [], rest: Progress { run, elapsed: 0s } }
    }
  }

  Answer { sentences: ["OK"] }
}

// Simulates the next part of a run. A run is done in batches, so that other clients needn't wait.
pub fn Session.resume(edit self, progress: Progress) -> Answer {
  edit outing = @trial else panic("a run begins only after a trial has")
  var sentences = List<Text>(), elapsed = progress.elapsed
  for _ in 0..steps_per_batch {
    outing.step(@polar, @weather)
    elapsed += tick.length
    is_last = elapsed >= progress.run.length
    if is_last or elapsed % progress.run.interval == 0s {
      sentences.push(reply.state(outing, @weather.wind(outing.time)))
    }

    if is_last { return Answer { sentences: sentences + ["OK"] } }
  }

  Answer { sentences, rest: Progress { ..progress, elapsed } }
}
