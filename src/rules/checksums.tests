// A sentence with a bad checksum changes nothing.
import ../analyst { framed, sailing, say, send, send_line }
import ../session { Session }
import ../voyage { Act }

type Nonzero = u8 where it > 0
type Damage = flip(Nonzero) | insert(Nonzero) | drop | cut_off

fn damaged(line: [u8], at: Size, damage: Damage) -> List<u8> {
  var bytes = copy line
  match damage {
    :flip(bits) => bytes[at] = bytes[at] ^ bits
    :insert(byte) => bytes.insert(at, byte)
    :drop => _ = bytes.remove(at)
    :cut_off => bytes.truncate(at)
  }

  bytes
}

// The checksum's letters may be in either case, so that's the one change that isn't damage.
fn expect_damage_ignored(client: Session, fields: Str, line: [u8]) {
  intact = framed(fields)
  digits = intact.size - 2
  var receiver = copy client, expected = copy client
  answer = send_line(edit receiver, line)
  if line.starts_with(intact[..digits]) and line.equals_no_case_ascii(intact) {
    expect answer == send(edit expected, fields)
  } else {
    expect answer == ["ERROR,BAD_CHECKSUM"]
  }

  expect receiver == expected
}

fn with_gybe_held() -> Session {
  var client = sailing("START,140 VANE RUN,1")
  expect say(edit client, "GYBE") == "HELD,1,GYBE"
  client
}

test "a damaged sentence changes nothing, not even an order that's held" (
  act: Act,
  damage: Damage,
) {
  client = with_gybe_held()
  for fields in [act.fields(), "STANDBY", "CONFIRM,1", "START,0", "CLEAR"] {
    line = framed(fields)
    for at in 0..line.size {
      expect_damage_ignored(client, fields, damaged(line, at, damage))
    }
  }
}

test "no other byte will do for the dollar, the star or a digit of the checksum" {
  client = with_gybe_held()
  fields = each("STANDBY", "CONFIRM,1", "START,0", "CLEAR", "AUTO", "TURN,10")
  line = framed(fields)
  for at in [0, line.size - 3, line.size - 2, line.size - 1] {
    for bits in 1..256 {
      expect_damage_ignored(client, fields, damaged(line, at, :flip(u8(bits))))
    }
  }
}
