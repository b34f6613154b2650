import codec

test "the header of one second of sound" {
  expect codec.hex(header(48_000))
    == "52494646"
      + "24ee0200"
      + "57415645"
      + "666d7420"
      + "10000000"
      + "01000200"
      + "80bb0000"
      + "00ee0200"
      + "04001000"
      + "64617461"
      + "00ee0200"
}

test "a frame is the left sample and then the right, low byte first" {
  var bytes = List<u8>()
  add_frame(edit bytes, 258, -2)
  expect codec.hex(bytes) == "0201feff"
}
