// Helpers for the scripts, which start the built server and call it as operators and buoys do.
//
// A script runs in an empty folder, with the program's path in PROGRAM. PORT and the next three
// are free.
import exec
import io
import net
import settings
import streams
import ../src/command { Command, CommandId }
import ../src/envelope { Envelope }
import ../src/frame { Frame }

pub fn check(holds: Bool, problem: Str) {
  if not holds { panic("{problem}") }
}

fn port(offset: Int) -> net.Port {
  first = settings.port("PORT") else panic("PORT isn't set")
  net.Port.of(first.number() + offset) else panic("PORT is too high")
}

pub fn token_of(name: Str) -> Text { "{name}-token-0123456789" }

pub fn save_tokens(buoys: [Text]) {
  io.save("buoys.txt", buoys.map(name => "{name} 0 {token_of(name)}\n").join(""))
  io.save("operators.txt", "ann 0 {token_of("ann")}\n")
}

// The server listens on `port(first_port)` and the next.
fn launch(first_port: Int, variables: List<exec.EnvVar>) -> exec.Child {
  program = Env.get("PROGRAM") else panic("PROGRAM isn't set")
  arguments: List<Text> = [
    "--buoys=127.0.0.1:{port(first_port).number()}",
    "--operators=127.0.0.1:{port(first_port + 1).number()}",
    "--buoy-tokens=buoys.txt",
    "--operator-tokens=operators.txt",
    "--data=data",
  ]

  command = exec.any_program(program, arguments)
  :started(server) = exec.start(command, exec.Start {
    output: :pipe,
    error: :inherit,
    settings: variables,
  }) else panic("the server didn't start")

  server
}

fn start_with(variables: List<exec.EnvVar>) -> exec.Child {
  server = launch(0, variables)
  output = Exec.stream(server, :output) else panic("the output is a pipe")
  var lines = streams.LineReader.new(1024)
  for _ in 0..2 {
    check(output.next_line(edit lines), "the server didn't listen")
  }

  server
}

pub fn start_server() -> exec.Child { start_with([]) }

pub fn start_under(memory_limit: Literal) -> exec.Child {
  start_with([exec.EnvVar { name: "STET_MEMORY", value: "{memory_limit}" }])
}

// Starts another server on the same data folder and other ports, and returns how it ended.
pub fn run_a_second_server() -> exec.StopResult { exec.wait_for_end(launch(2, [])) }

pub fn stop(server: exec.Child) {
  check(exec.stop(server, :term, 30s) is :exited(0), "the server didn't stop cleanly")
}

pub fn kill(server: exec.Child) { _ = exec.stop(server, :kill, 10s) }

pub unique type Operator { socket: net.Conn, lines: streams.LineReader }

// Returns none for `try_later`.
pub fn try_to_sign_in() -> Operator? {
  var operator = Operator {
    socket: net.connect("127.0.0.1", port(1)),
    lines: streams.LineReader.new(8192),
  }

  reply = operator.ask("login {token_of("ann")}")
  if reply == "error try_later" { return none }

  check(reply == "ok", "a login got the reply {reply}")
  operator
}

pub fn sign_in() -> Operator { try_to_sign_in() else panic("the operator wasn't let in") }

// Sends text on a new connection to the operators' port.
pub fn type_in(text: Str) -> net.Conn {
  socket = net.connect("127.0.0.1", port(1))
  socket.add(text)
  socket
}

// Connects to the operators' port, and sends 8,000 bytes of a line.
pub fn begin_a_line() -> net.Conn { type_in("x".repeat(8000)) }

pub fn Operator.send(self, request: [u8]) { @socket.add(concat([request, "\n"])) }

pub fn Operator.close_sending_side(self) { Net.shutdown(@socket) }

pub fn Operator.next_line(edit self) -> Text {
  check(@socket.next_line(edit @lines), "a reply is missing")
  @lines.line().utf8_lossy()
}

pub fn Operator.is_disconnected(edit self) -> Bool { not @socket.next_line(edit @lines) }

// Returns the first line of the reply.
pub fn Operator.ask(edit self, request: Str) -> Text {
  @send(request)
  @next_line()
}

// Reads all of the reply to a `list`, a `resume` or a `history`, or returns none for `try_later`.
pub fn Operator.read_reply(edit self) -> List<Text>? {
  first_line = @next_line()
  if first_line == "error try_later" { return none }

  count = first_line.split(' ').get(1)?.to_int() else panic("a reply began with {first_line}")
  var reply = List<Text>()
  reply.push(first_line)
  for _ in 0..count { reply.push(@next_line()) }

  reply
}

// The same, for just the commands' ids.
pub fn Operator.read_ids(edit self) -> List<Int>? {
  (try @read_reply())[1..].map(line => line.cut(' ').0.to_int() else panic("a line has no id"))
}

// Signs in and sends a request, and leaves the reply unread.
pub fn begin(request: [u8]) -> Operator {
  operator = sign_in()
  operator.send(request)
  operator
}

// Signs in as an operator, and returns the first `line_count` lines of each reply.
pub fn ask(requests: [Text], line_count: Int = 1) -> List<Text> {
  var operator = sign_in(), replies = List<Text>()
  for request in requests {
    operator.send(request)
    for _ in 0..line_count { replies.push(operator.next_line()) }
  }

  replies
}

pub fn ask_for_lines(request: Str) -> List<Text>? {
  var operator = begin(request)
  operator.read_reply()
}

pub fn ask_for_ids(request: Str) -> List<Int>? {
  var operator = begin(request)
  operator.read_ids()
}

// Queues s1 to s1000, stopping at any `try_later`, and returns their ids.
pub fn fill(buoy: Str, value_size: Size = 4096) -> List<Int> {
  var operator = sign_in(), ids = List<Int>()
  for n in 1..=1000 {
    reply = operator.ask("queue {buoy} s{n} {"v".repeat(value_size)}")
    if reply == "error try_later" { break }
    ids.push(reply.strip_prefix("ok ")?.to_int() else panic("a command got the reply {reply}"))
  }

  ids
}

// Reads the listing of a buoy that was filled from id 1, or returns false for `try_later`.
pub fn Operator.read_full_listing(edit self) -> Bool {
  reply = @read_reply() else return false
  check(reply[0] == "ok 1000 pending, last acknowledged 0", "a listing began with {reply[0]}")
  for n in 1..=1000 {
    check(reply[n] == "{n} waiting s{n} {"v".repeat(4096)}", "a listing has a wrong line")
  }

  true
}

pub fn receive(socket: net.Conn) -> Frame {
  var input = List<u8>()
  loop {
    if frame.decode(input) is :whole(heard, _) { return heard }
    input.extend(socket.next() else panic("the server hung up"))
  }
}

// Sends bytes on a new connection to the buoys' port.
pub fn transmit(bytes: [u8]) -> net.Conn {
  socket = net.connect("127.0.0.1", port(0))
  socket.add(bytes)
  socket
}

// Connects to the buoys' port, and sends 8,000 bytes of a longer frame.
pub fn begin_a_frame() -> net.Conn {
  transmit(envelope.seal(Envelope { kind: 'H', body: List.filled(8100, u8(0)) })[..8000])
}

// Announces an id on a new connection.
pub fn say_hello(buoy: Str, applied: CommandId = 0) -> net.Conn {
  transmit(frame.encode(:hello(applied, token_of(buoy))))
}

// Says hello, and hangs up once it has an answer.
pub fn call(buoy: Str, applied: CommandId = 0) -> Frame { receive(say_hello(buoy, applied)) }

// Has each buoy call while there's room, so that it's served later even if it gets no commands.
pub fn introduce(buoys: [Text]) {
  for buoy in buoys { check(call(buoy) is :done, "a new buoy wasn't served") }
}

pub fn is_put_off(heard: Frame) -> Bool { heard is :refused(:try_later) }

pub fn is_command(heard: Frame, id: CommandId) -> Bool { heard is :command(next) and next.id == id }

// Announces an id, acknowledges everything, and returns the commands that came.
pub fn pull_commands(buoy: Str, applied: CommandId = 0) -> List<Command> {
  socket = say_hello(buoy, applied)
  var commands = List<Command>()
  loop {
    heard = receive(socket)
    if heard is :done { return commands }
    :command(next) = heard else panic("the buoy was refused")
    commands.push(next)
    socket.add(frame.encode(:acknowledge(next.id)))
  }
}

// The same, for just their ids.
pub fn pull_all(buoy: Str) -> List<Int> { pull_commands(buoy).map(next => Int(next.id)) }
