// The outside of a frame: a kind byte, the body's size in two bytes, the body, and a CRC-32 of all
// of those. The checksum is there because a satellite gateway can keep a TCP connection open while
// the radio link drops, and the next frame's bytes would then complete the one that was cut short.
must only panic explicitly

import crc

pub const max_body_size = 8192
const header_size = 3
const checksum_size = 4

pub data Envelope { kind: u8, body: List<u8> } where body.size <= max_body_size

// What some input begins with. `size` is how many bytes the whole thing took.
pub type Reading<T> = whole(T, size: Int) | partial | damaged

pub fn seal(envelope: Envelope) -> List<u8> {
  claim result.size == header_size + envelope.body.size + checksum_size
  claim is_sealed(result, envelope)

  var out: List<u8> = [envelope.kind]
  out.put_be16(u16(envelope.body.size))
  out.extend(envelope.body)
  out.put_be32(crc.crc32(0, out))
  out
}

// Whether the input begins with all of this envelope.
pub spec fn is_sealed(input: [u8], envelope: Envelope) -> Bool {
  body_end = header_size + envelope.body.size
  input.size >= body_end + checksum_size
    and input[0] == envelope.kind
    and big_endian(input[1..header_size]) == envelope.body.size
    and input[header_size..body_end] == envelope.body
    and big_endian(input[body_end..body_end + checksum_size]) == crc.crc32_of(0, input[..body_end])
}

pub fn open(input: [u8]) -> Reading<Envelope> {
  claim if result is :whole(envelope, size) {
    is_sealed(input, envelope) and size == header_size + envelope.body.size + checksum_size
  }

  body_size = input.be16(1) else return :partial
  if body_size > max_body_size { return :damaged }

  body_end = header_size + Int(body_size)
  checksum = input.be32(body_end) else return :partial
  if checksum != crc.crc32(0, input[..body_end]) { return :damaged }
  :whole(Envelope { kind: input[0], body: input[header_size..body_end] }, body_end + checksum_size)
}
