import codec

const dive: Command = Command { id: 7, setting: "depth", value: "900" }

// These bytes were worked out with Python's struct and zlib. Buoys at sea depend on them.
expect codec.hex(encode(:hello(258, "key"))) == "480007000001026b6579869ab5bb"
expect codec.hex(encode(:acknowledge(7))) == "4100040000000714f492d0"
expect codec.hex(encode(:command(dive))) == "43000d000000070564657074683930305254a651"
expect codec.hex(encode(:done)) == "44000088d2fc0e"
expect codec.hex(encode(:refused(:bad_frame))) == "520001012e5c19e2"
expect codec.hex(encode(:refused(:bad_token))) == "52000102b7554858"
expect codec.hex(encode(:refused(:unknown_id))) == "52000103c05278ce"
expect codec.hex(encode(:refused(:try_later))) == "520001045e36ed6d"

test "a frame decodes to the same record, whatever follows it" (frame: Frame, rest: List<u8>) {
  encoded = encode(frame)
  expect decode(encoded + rest) == :whole(frame, encoded.size)
}

test "the largest command decodes whole, and at no earlier point" {
  largest: Frame =
    :command(Command { id: u32.max_value(), setting: "s".repeat(64), value: "é".repeat(2048) })
  encoded = encode(largest)
  expect decode(encoded) == :whole(largest, encoded.size)
  for cut in 0..encoded.size { expect decode(encoded[..cut]) is :partial }
}

test "a frame that's cut short isn't completed by the next one" {
  first = encode(:acknowledge(1))
  for cut in 1..first.size {
    expect decode(concat([first[..cut], encode(:hello(2, "a-buoy's-token"))])) is not :whole(_, _)
  }
}

test "a frame with a flipped bit isn't accepted" {
  var encoded = encode(:command(dive))
  encoded[each(0..encoded.size)] ^= u8(1) << each(0..8)
  expect decode(encoded) is not :whole(_, _)
}

test "each frame has only one encoding" (body: List<u8>) {
  sealed = envelope.seal(Envelope { kind: each('H', 'A', 'C', 'D', 'R', '?'), body })
  reading = decode(sealed)
  if reading is :whole(frame, _) {
    expect encode(frame) == sealed
  } else {
    expect reading is :damaged
  }
}

// An oversized frame is refused by its header, without waiting for the body.
expect decode(['H', 0x20, 0x01]) is :damaged
