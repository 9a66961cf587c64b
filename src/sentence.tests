// This sentence and its checksum are a well-known example of NMEA 0183.
const fix = "GPGGA,123519,4807.038,N,01131.000,E,1,08,0.9,545.4,M,46.9,M,,"

expect read("${fix}*47") is some(body) and body == fix
expect read("${fix}*48") is none
expect read("$J*4a") is not none

test "a line that isn't framed is refused" {
  expect read(each("", "$", "$*0", "A*41", "$A41", "$A*", "$A*41 ", "$\x01*+1", "$A*4G")) is none
}

test "what's written reads back" (fields: Text) {
  line = write(fields).trim_suffix("\r\n")
  expect read(line) is some(body) and body == "PYAP,{fields}"
}

test "any one flipped bit of a body is noticed" {
  var line = copy "${fix}*47".bytes
  at = each(1..fix.size + 1)
  line[at] = line[at] ^ (u8(1) << each(0..8))
  expect read(line) is none
}
