// The uplink frame. Every field is big-endian.
//
//     sync (2)  sequence (2)  opcode (2)  count (1)  values (4 each, signed)  CRC-32 (4)
//
// The CRC covers all the bytes before it.
pub module

import crc
import /src/dictionary/dictionary { max_parameters }

pub type Values = List<i32> where it.size <= max_parameters

pub data Command { opcode: u16, values: Values = [] }
pub data Frame { sequence: u16, command: Command }

pub table Damage | message: Str {
  bad_sync       | "the frame doesn't begin with the sync word"
  bad_length     | "the frame's length doesn't match its count"
  bad_checksum   | "the frame's checksum is wrong"
}

const sync: u16 = 0xeb90
const header_size = 7
const value_size = 4
const checksum_size = 4

// The layout, which `encode` and `decode` are each proved to follow.
pub spec fn spells(bytes: [u8], frame: Frame) -> Bool {
  end = header_size + value_size * frame.command.values.size
  bytes.size == end + checksum_size
    and has_header(bytes, frame)
    and has_values(bytes, frame.command.values)
    and bytes.be32(end) == crc.crc32_of(0, bytes[..end])
}

spec fn has_header(bytes: [u8], frame: Frame) -> Bool {
  bytes.be16(0) == sync
    and bytes.be16(2) == frame.sequence
    and bytes.be16(4) == frame.command.opcode
    and bytes.get(6) is some(count)
    and count == frame.command.values.size
}

spec fn has_values(bytes: [u8], values: [i32]) -> Bool {
  every at, value in values { bytes.be32(header_size + value_size * at) == u32.wrap(value) }
}

pub proof fn round_trip(frame: Frame) {
  claim decode(encode(frame)) returns decoded and decoded == frame
}

pub fn encode(frame: Frame) -> List<u8> {
  claim spells(result, frame)

  values = frame.command.values
  var bytes = List<u8>()
  bytes.put_be16(sync)
  bytes.put_be16(frame.sequence)
  bytes.put_be16(frame.command.opcode)
  bytes.push(u8(values.size))
  for at, value in values {
    invariant bytes.size == header_size + value_size * at
    invariant has_header(bytes, frame) and has_values(bytes, values[..at])

    bytes.put_be32(u32.wrap(value))
  }

  spec body = bytes
  bytes.put_be32(crc.crc32(0, bytes))
  prove bytes[..body.size] == body
  bytes
}

pub fn decode(bytes: [u8]) -> Frame {
  claim every frame: Frame {
    if spells(bytes, frame) { succeeds and result == frame }
  }

  claim if succeeds { spells(bytes, result) }
  claim never panics

  if bytes.be16(0) != sync { fail Damage.bad_sync }
  sequence = bytes.be16(2) else fail Damage.bad_length
  opcode = bytes.be16(4) else fail Damage.bad_length
  count = bytes.get(6) else fail Damage.bad_length

  end = header_size + value_size * Int(count)
  if bytes.size != end + checksum_size { fail Damage.bad_length }
  if bytes.be32(end) != crc.crc32(0, bytes[..end]) { fail Damage.bad_checksum }

  values = List.filled_by(Int(count), index => value_at(bytes, index))
  Frame { sequence, command: Command { opcode, values } }
}

fn value_at(bytes: [u8], index: Int) -> i32 {
  i32.wrap(bytes.be32(header_size + value_size * index) else panic("the length was checked"))
}
