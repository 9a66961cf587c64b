// The framing, which is NMEA 0183's: `$`, a body, `*`, and the XOR of the body's bytes as two
// hexadecimal digits.

// The first field of every sentence, in both directions. The P marks it as proprietary.
pub const address = "PYAP"

spec fn xor_of(bytes: [u8]) -> u8 {
  last = bytes.last() else return 0
  xor_of(bytes[..bytes.size - 1]) ^ last
}

spec fn is_hex_digit_for(digit: u8, value: u8) -> Bool {
  if value < 10 {
    digit == '0' + value
  } else {
    digit == 'A' + value - 10 or digit == 'a' + value - 10
  }
}

pub spec fn is_intact(line: [u8]) -> Bool {
  size = line.size
  size >= 4
    and line[0] == '$'
    and line[size - 3] == '*'
    and is_hex_digit_for(line[size - 2], xor_of(line[1..size - 3]) / 16)
    and is_hex_digit_for(line[size - 1], xor_of(line[1..size - 3]) % 16)
}

fn checksum(body: [u8]) -> u8 {
  claim result == xor_of(body)

  var total: u8 = 0
  for byte in body { total = total ^ byte }

  total
}

// Returns the body of a line, or none unless it's framed and its checksum is right.
pub fn read(line: [u8]) -> [u8]? {
  claim (result is not none) == is_intact(line)
  claim if result is some(body) { body == line[1..line.size - 3] }

  if line.size < 4 { return none }
  star = line.size - 3
  if line[0] != '$' or line[star] != '*' { return none }
  high = try line[star + 1].to_digit(16)
  low = try line[star + 2].to_digit(16)
  body = line[1..star]
  if Int(checksum(body)) == 16 * Int(high) + Int(low) { body } else { none }
}

// Returns a whole line, with its ending. `fields` is all that follows the address.
pub fn write(fields: Str) -> Text {
  body = "{address},{fields}"
  "${body}*{Int(checksum(body)).hex(2).upper_ascii()}\r\n"
}
