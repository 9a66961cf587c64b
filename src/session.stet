// All that one client has told the server, and what each of its sentences does.
import ./command { Command, Conditions, Instruction, Refusal, Run }
import ./helm { Alarm, Helm, Outcome }
import ./logbook { Logbook }
import ./polar { Polar }
import ./replay { Original }
import ./reply
import ./sentence
import ./sweep { Sweep }
import ./tick
import ./trial { Trial }
import ./tuning { Tuning }
import ./weather { Weather }

const steps_per_batch = 100

pub type Session {
  polar: Polar,
  weather: Weather,
  tuning: Tuning = Tuning {},
  trial: Trial? = none,
  logbook: Logbook,
}
  claim if @trial is some(outing) { outing.pilot.heeds_stale_wind() }

// `sentences` has the fields of each sentence to send. If `rest` is set, the answer isn't complete,
// and the caller passes that to `resume` before it handles another line.
pub data Answer { sentences: List<Text>, rest: Progress? = none }

pub type Progress = running(run: Run, elapsed: Duration) | sweeping(Sweep)

pub fn Session.new() -> Session {
  Session { polar: Polar.new(), weather: Weather.new(), logbook: Logbook.closed() }
}

spec fn Session.is_steering(self) -> Bool {
  @trial is some(outing) and outing.pilot.helm.course is not none
}

spec fn Session.may_gybe(self) -> Bool { @trial is some(outing) and outing.pilot.helm.may_gybe() }

spec fn Session.alarm(self) -> Alarm? { (try @trial).pilot.helm.alarm() }

// This and `resume` use no port, so no answer can depend on the clock, chance or another client.
pub fn Session.handle(edit self, line: [u8]) -> Answer uses nothing {
  claim if not sentence.is_intact(line) { identical(self, old self) and result.rest is none }
  claim if sentence.is_intact(line) and command.is_standby(line[1..line.size - 3]) {
    not @is_steering()
  }

  // Permission to gybe takes a sentence of its own.
  claim if @may_gybe() and not (old self).may_gybe() {
    sentence.is_intact(line) and line[1..line.size - 3].starts_with("PYAP,CONFIRM")
  }

  body = sentence.read(line) else return refuse(:bad_checksum)
  @obey(command.parse(body)) catch refusal { refuse(refusal) }
}

fn accept(take sentences: List<Text>) -> Answer { Answer { sentences: sentences + ["OK"] } }

fn refuse(refusal: Refusal) -> Answer { Answer { sentences: [reply.refused(refusal)] } }

fn Session.obey(edit self, take request: Command) -> Answer fails Refusal {
  claim if request is :pilot(:standby) { succeeds and not @is_steering() }
  claim if @is_steering() and not (old self).is_steering() {
    request is :pilot(:steer(_) | :confirm(_))
  }

  claim if @may_gybe() and not (old self).may_gybe() {
    request is :pilot(:confirm(number)) and (old @trial)?.pilot.helm.held?.number == number
  }

  // The logbook gains a confirmation only from my own, of the order that's held and for its reason.
  claim every at, entry in @logbook.entries {
    if entry.action is :confirm(order, danger) and (old @logbook.entries).get(at) != entry {
      request is :pilot(:confirm(number))
        and (old @logbook.fates).get(order) == :held(number)
        and (old @trial)?.pilot.helm.held?.number == number
        and (old @trial)?.pilot.helm.held?.danger == danger
    }
  }

  // A trial can be replayed only with the tables and the weather that it began with.
  claim if @logbook.can_replay(0s) and request is not :start(_) {
    (old @logbook).can_replay(0s)
      and identical(@polar, old @polar)
      and identical(@weather, old @weather)
  }

  claim if request is :sweep(_) and succeeds { @logbook.can_replay(0s) }

  // Only a sentence about the weather changes it, and a trial keeps nothing from the last.
  claim (request is :conditions(change) and change is not :polar(_))
    or identical(@weather, old @weather)
  claim if request is :start(heading) and succeeds {
    @trial is some(outing)
      and identical(outing, Trial.new(heading, old @polar, old @weather, old @tuning))
  }

  claim if fails or request is :status | :report | :sweep(_) { identical(self, old self) }
  claim if request is :sweep(_) and succeeds { result.rest is some(:sweeping(_)) }

  match take request {
    :conditions(change) => @change_conditions(change)
    :pilot(instruction) => @instruct(instruction)
    :start(heading) => @start(heading)
    :set(adjustment) => {
      @tuning.adjust(adjustment)
      if @trial is some(outing) { @logbook.note(outing.time, :set(adjustment)) }
      accept([])
    }
    :status => {
      outing = @trial else fail Refusal.not_started
      accept([reply.state(outing, @weather.wind(outing.time))])
    }
    :report => {
      outing = @trial else fail Refusal.not_started
      accept([reply.report(outing.totals)])
    }
    :mark => {
      edit outing = @trial else fail Refusal.not_started
      outing.reset_totals()
      @logbook.note(outing.time, :mark)
      accept([])
    }
    :run(run) => {
      if @trial is none { fail Refusal.not_started }
      Answer { sentences: [], rest: :running(run, 0s) }
    }
    :sweep(plan) => {
      outing = @trial else fail Refusal.not_started
      if not @logbook.can_replay(outing.time) { fail Refusal.cannot_replay }
      Answer { sentences: [], rest: :sweeping(Sweep.new(plan, @original())) }
    }
  }
}

fn Session.change_conditions(edit self, take change: Conditions) -> Answer fails Refusal {
  match take change {
    :polar(row) => if not @polar.put(row) { fail Refusal.table_full }
    :wind(wind) => @weather.set_wind(wind)
    :wind_change(gust_or_shift) => if not @weather.add_change(gust_or_shift) {
      fail Refusal.table_full
    }
    :wave(wave) => if not @weather.add_wave(wave) { fail Refusal.table_full }
    :dropout(period) => if not @weather.add_dropout(period) { fail Refusal.table_full }
    :clear => @weather = Weather.new()
  }

  // A replay sails with the tables and the weather as they are, so they have to be the trial's.
  @logbook = Logbook.closed()
  accept([])
}

fn Session.start(edit self, heading: F64) -> Answer fails Refusal {
  if @polar.is_empty() { fail Refusal.no_polar }
  outing = Trial.new(heading, @polar, @weather, @tuning)
  sentences = news(none, outing)
  @trial = outing
  @logbook = Logbook.open(heading, @tuning)
  accept(sentences)
}

// Standby is never refused, even before there's a trial.
fn Session.instruct(edit self, instruction: Instruction) -> Answer fails Refusal {
  if @trial is none and instruction is :standby { return accept([]) }
  edit outing = @trial else fail Refusal.not_started
  alarm = outing.pilot.helm.alarm()
  outcome = carry_out(instruction, outing.time, edit outing.pilot.helm, edit @logbook)
  Answer { sentences: news(alarm, outing) + [reply_to(outcome)] }
}

// Logs only what a replay has to repeat.
fn carry_out(
  instruction: Instruction,
  now: Duration,
  edit steering: Helm,
  edit book: Logbook,
) -> Outcome {
  match instruction {
    :standby => {
      steering.standby()
      book.note(now, :standby)
      :obeyed
    }
    :steer(order) => {
      outcome = steering.order(order)
      book.note_order(now, order, outcome)
      outcome
    }
    :confirm(number) => {
      held = steering.held else return :nothing_to_confirm
      outcome = steering.confirm(number)
      if outcome is :obeyed { book.note_confirmation(now, number, held.danger) }
      outcome
    }
  }
}

fn reply_to(outcome: Outcome) -> Text {
  match outcome {
    :obeyed => "OK"
    :held(request) => reply.held(request)
    :needs_wind => reply.refused(:no_wind)
    :nothing_to_confirm => reply.refused(:nothing_to_confirm)
  }
}

// Returns a sentence about the alarm, if it has changed.
fn news(alarm_before: Alarm?, outing: Trial) -> List<Text> {
  if outing.pilot.helm.alarm() == alarm_before { [] } else { [reply.alarm(outing)] }
}

// Simulates the next part of a run or a sweep. They're done in batches, so that other clients
// needn't wait.
pub fn Session.resume(edit self, take progress: Progress) -> Answer uses nothing {
  claim identical(self, Session { ..old self, trial: @trial })
  claim @is_steering() == (old self).is_steering()
  claim if @may_gybe() { (old self).may_gybe() }
  claim if progress is :sweeping(_) {
    identical(self, old self) and result.rest is none | some(:sweeping(_))
  }

  // The client is told of the alarm that these steps leave, if it's a new one.
  claim if @alarm() != (old self).alarm() {
    any fields in result.sentences { reply.announces(fields, @alarm()) }
  }

  match take progress {
    :running(run, elapsed) => @run_on(run, elapsed)
    :sweeping(sweep) => @sweep_on(sweep)
  }
}

fn Session.run_on(edit self, run: Run, so_far: Duration) -> Answer {
  edit outing = @trial else panic("a run begins only after a trial has")
  var sentences = List<Text>(), elapsed = so_far
  for _ in 0..steps_per_batch {
    alarm = outing.pilot.helm.alarm()
    outing.step(@polar, @weather, @tuning)
    sentences.append(news(alarm, outing))
    elapsed += tick.length
    is_last = elapsed >= run.length
    if is_last or elapsed % run.interval == 0s {
      sentences.push(reply.state(outing, @weather.wind(outing.time)))
    }

    if is_last { return accept(sentences) }
  }

  Answer { sentences, rest: :running(run, elapsed) }
}

fn Session.sweep_on(self, take sweep: Sweep) -> Answer {
  sentences = sweep.advance(@original(), steps_per_batch)
  Answer { sentences, rest: if sweep.is_over() { none } else { :sweeping(sweep) } }
}

fn Session.original(self) -> Original {
  outing = @trial else panic("a sweep begins only after a trial has")
  Original { book: @logbook, length: outing.time, speeds: @polar, sky: @weather }
}
