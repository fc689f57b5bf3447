import codec

test "the bytes are as the layout says" {
  frame = Frame { sequence: 7, command: Command { opcode: 0x0301, values: [15, -2] } }

  // These came from Python's struct and zlib.
  expect codec.hex(encode(frame)) == "eb9000070301020000000ffffffffee7fd885d"
}

test "a frame decodes to what was encoded" (frame: Frame) { expect decode(encode(frame)) == frame }

test "the longest frame decodes to what was encoded" {
  values = List.filled(max_parameters, each(i32.min_value(), i32.max_value()))
  frame = Frame { sequence: 0xffff, command: Command { opcode: 0xffff, values } }
  expect decode(encode(frame)) == frame
}

test "a flipped bit is noticed" (frame: Frame, position: u16) {
  var bytes = encode(frame)
  bit = Int(position) % (8 * bytes.size)
  bytes[bit / 8] ^= u8(1 << (bit % 8))
  expect decode(bytes) fails _
}

test "a frame that's cut short or runs on is refused" (frame: Frame, position: u16) {
  bytes = encode(frame)
  expect decode(bytes[..Int(position) % bytes.size]) fails _
  expect decode(bytes + [0]) fails :bad_length
}
