// The frames that a buoy and the server exchange. README.md has their layout.
must only panic explicitly

import ./command { Command, CommandId, Setting, Value }
import ./envelope { Envelope, Reading }

pub type Token = Text where it.size <= 1024

// Why the server is ending a connection early.
pub type Reason = bad_frame | bad_token | unknown_id | try_later

pub type Frame =
  | hello(applied: CommandId, token: Token)
  | acknowledge(CommandId)
  | command(Command)
  | done
  | refused(Reason)

pub fn encode(frame: Frame) -> List<u8> { envelope.seal(pack(frame)) }

// Reads the frame that the input begins with.
pub fn decode(input: [u8]) -> Reading<Frame> {
  match envelope.open(input) {
    :whole(opened, size) => :whole(unpack(opened) else return :damaged, size)
    :partial => :partial
    :damaged => :damaged
  }
}

// Decoding an encoded frame gives back the same record, whatever follows it.
pub proof fn decodes_back(frame: Frame, input: [u8]) {
  claim if input.starts_with(encode(frame)) {
    decode(input) is :whole(decoded, size) and decoded == frame and size == encode(frame).size
  }
}

// A frame that's cut short is never taken for a frame, wherever it's cut.
pub proof fn cut_short_is_partial(frame: Frame, cut: Size) {
  claim if cut < encode(frame).size { decode(encode(frame)[..cut]) is :partial }
}

table code_of(reason: Reason) -> u8 {
  :bad_frame  => 1
  :bad_token  => 2
  :unknown_id => 3
  :try_later  => 4
}

table reason_of(code: u8) -> Reason? {
  1    => :bad_frame
  2    => :bad_token
  3    => :unknown_id
  4    => :try_later
  else => none
}

fn pack(frame: Frame) -> Envelope {
  claim unpack(result) == frame

  var body = List<u8>()
  kind: u8 = match frame {
    :hello(applied, token) => {
      body.put_be32(applied)
      body.extend(token)
      'H'
    }
    :acknowledge(id) => {
      body.put_be32(id)
      'A'
    }
    :command(Command { id, setting, value }) => {
      body.put_be32(id)
      body.push(u8(setting.size))
      body.extend(setting)
      body.extend(value)
      'C'
    }
    :done => 'D'
    :refused(reason) => {
      body.push(code_of(reason))
      'R'
    }
  }

  Envelope { kind, body }
}

fn unpack(opened: Envelope) -> Frame? {
  body = opened.body
  match opened.kind {
    'H' => :hello(try body.be32(0), try Token.of(try body[4..].utf8()))
    'A' if body.size == 4 => :acknowledge(try body.be32(0))
    'C' => :command(try unpack_command(body))
    'D' if body.is_empty() => :done
    'R' if body.size == 1 => :refused(try reason_of(body[0]))
    else => none
  }
}

fn unpack_command(body: [u8]) -> Command? {
  setting_end = 5 + Int(try body.get(4))
  setting = try Setting.of(try (try body.slice(5, setting_end)).utf8())
  value = try Value.of(try body[setting_end..].utf8())
  Command { id: try body.be32(0), setting, value }
}
