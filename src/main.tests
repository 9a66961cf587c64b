// These tests run the real main on a simulated network and clock.
import tasks
import server/scenarios { checkpoint, kill, move_clock, send_sigterm, start, wait, write_bytes }
import ./analyst
import ./session { Session }
import ./voyage { Act }
import ./sentence { write }

with scenarios

fn with_server(scenario: fn()) {
  scenarios.run(main, settings: ["--listen", "127.0.0.1:8090"], scenario)
}

// Sends text on the named connection, which stays open, and returns what arrives within a second.
fn send(connection: Str, text: Str) -> Text {
  write_bytes(connection, text, 1s).bytes().utf8_lossy()
}

test "a sentence may arrive in pieces, and is answered with a checksum" {
  with_server(() => {
    line = write("POLAR,10,45,6")
    expect send("a", line[..9]) == ""
    expect send("a", line[9..]) == "$PYAP,OK*30\r\n"
  })
}

test "a damaged or overlong line is refused, and the connection carries on" {
  with_server(() => {
    expect send("a", "$PYAP,POLAR,10,45,6*00\r\n") == write("ERROR,BAD_CHECKSUM")
    expect send("a", "noise\n") == write("ERROR,BAD_CHECKSUM")
    expect send("a", write("POLAR,{"0".repeat(5000)}")) == write("ERROR,TOO_LONG")
    expect send("a", write("POLAR,10,45,6")) == write("OK")
  })
}

test "a shutdown doesn't wait for an idle client" {
  with_server(() => {
    expect send("a", write("POLAR,10,45,6")) == write("OK")
    since = checkpoint()
    send_sigterm()
    expect since.exit_codes() == [0]
    expect checkpoint().at - since.at < 1000
  })
}

fn script(words: Str) -> Text { words.words().map(fields => write(fields)).join("") }

fn trial(gain: Int) -> Text {
  script("POLAR,12,45,6,150,8 WIND,0,12 WAVE,1,5,0 SET,GAIN,{gain} START,300 VANE RUN,35,10 REPORT")
}

test "clients that sail at once each get what they would alone" {
  with_server(() => {
    alone = List.filled_by(3, i => send("alone-{i}", trial(i + 1)))
    together = simulate(only: [], () => tasks.map_index(3, i => send("client-{i}", trial(i + 1))))
    expect together == alone
    expect alone[0].contains("REPORT,seconds=35.0") and alone[0] != alone[1]
  })
}

fn sweep(heading: Int) -> Text {
  script("POLAR,12,45,6 WIND,0,12 START,{heading} AUTO RUN,11 SWEEP,MOST,vmg,GAIN,1,2")
}

test "clients that sweep at once each get what they would alone" {
  with_server(() => {
    alone = List.filled_by(2, i => send("alone-{i}", sweep(60 + i)))
    together = simulate(only: [], () => tasks.map_index(2, i => send("client-{i}", sweep(60 + i))))
    expect together == alone
    expect alone[0].contains("RANKING,") and alone[0] != alone[1]
  })
}

type Acts = List<Act> where it.size <= 6

test "the answers don't depend on the date, on pauses, on other clients or on a restart" (
  acts: Acts,
) {
  setup = "POLAR,12,45,6,150,8 WIND,0,12 WAVE,1,5,0 GUST,5,30,5,10 DROPOUT,12,4 START,140 VANE GYBE"
  words = "{setup} {acts.map(act => act.fields()).join(" ")} CONFIRM,1 RUN,25,5 REPORT"
    + " SWEEP,MOST,vmg,GAIN,1,2"

  var offline = Session.new(), expected = ""
  for fields in words.words() {
    for reply in analyst.send(edit offline, fields) { expected.add(write(reply)) }
  }

  with_server(() => {
    expect send("at-once", script(words)) == expected

    kill()
    start([])
    move_clock(1000h)
    var answers = ""
    for fields in words.words() {
      line = write(fields)
      answers.add(send("slowly", line[..7]) + send("slowly", line[7..]))
      _ = send("other", script("POLAR,12,45,3 WIND,90,20 SET,GAIN,5 START,0 AUTO RUN,1"))
      wait(31s)  // This is longer than a held order lasts in the simulation.
    }

    expect answers == expected
  })
}

test "one client can't confirm another's gybe" {
  with_server(() => {
    setup = script("POLAR,12,45,6,150,8 WIND,0,12 START,140 VANE")
    _ = send("a", setup)
    _ = send("b", setup)
    expect send("a", write("GYBE")) == write("HELD,1,GYBE")
    expect send("b", write("CONFIRM,1")) == write("ERROR,NOTHING_TO_CONFIRM")
    expect send("a", write("CONFIRM,1")) == write("OK")
  })
}

test "a line that's broken in two, or hidden in an overlong one, doesn't confirm a gybe" {
  with_server(() => {
    _ = send("a", script("POLAR,12,45,6,150,8 WIND,0,12 START,140 VANE"))
    expect send("a", write("GYBE")) == write("HELD,1,GYBE")

    line = write("CONFIRM,1")
    for at in 0..line.size - 2 {
      expect send("a", "{line[..at]}\n{line[at + 1..]}") == write("ERROR,BAD_CHECKSUM").repeat(2)
    }

    for padding in [4096, 4097, 4098, 8192] {
      expect send("a", "0".repeat(padding) + line) == write("ERROR,TOO_LONG")
    }

    expect send("a", line) == write("OK")
  })
}
