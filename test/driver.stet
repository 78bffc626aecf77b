// Helpers for the scripts, which start the built server and call it as operators and buoys do.
//
// A script runs in an empty folder, with the program's path in PROGRAM. PORT and the next are free.
import exec
import io
import net
import settings
import streams
import ../src/command { Command, CommandId }
import ../src/frame { Frame }

pub fn check(holds: Bool, problem: Str) {
  if not holds { panic("{problem}") }
}

fn port(offset: Int) -> net.Port {
  first = settings.port("PORT") else panic("PORT isn't set")
  net.Port.of(first.number() + offset) else panic("PORT is too high")
}

fn token_of(name: Str) -> Text { "{name}-token-0123456789" }

pub fn save_tokens(buoys: [Text]) {
  io.save("buoys.txt", buoys.map(name => "{name} 0 {token_of(name)}\n").join(""))
  io.save("operators.txt", "ann 0 {token_of("ann")}\n")
}

pub fn start_server(variables: List<exec.EnvVar> = []) -> exec.Child {
  program = Env.get("PROGRAM") else panic("PROGRAM isn't set")
  arguments: List<Text> = [
    "--buoys=127.0.0.1:{port(0).number()}",
    "--operators=127.0.0.1:{port(1).number()}",
    "--buoy-tokens=buoys.txt",
    "--operator-tokens=operators.txt",
    "--data=data",
  ]

  command = exec.any_program(program, arguments)
  :started(server) = exec.start(command, exec.Start {
    output: :pipe,
    error: :inherit,
    settings: variables,
  }) else panic("the server didn't start")

  output = Exec.stream(server, :output) else panic("the output is a pipe")
  var lines = streams.LineReader.new(1024)
  for _ in 0..2 {
    check(output.next_line(edit lines), "the server didn't listen")
  }

  server
}

pub fn start_under(memory_limit: Literal) -> exec.Child {
  start_server([exec.EnvVar { name: "STET_MEMORY", value: "{memory_limit}" }])
}

pub fn stop(server: exec.Child) {
  check(exec.stop(server, :term, 30s) is :exited(0), "the server didn't stop cleanly")
}

unique type Operator { socket: net.Conn, lines: streams.LineReader }

fn sign_in() -> Operator {
  var operator = Operator {
    socket: net.connect("127.0.0.1", port(1)),
    lines: streams.LineReader.new(8192),
  }

  operator.socket.add("login {token_of("ann")}\n")
  check(operator.next_line() == "ok", "the operator wasn't let in")
  operator
}

fn Operator.next_line(edit self) -> Text {
  check(@socket.next_line(edit @lines), "a reply is missing")
  @lines.line().utf8_lossy()
}

// Signs in as an operator, and returns the first `line_count` lines of each reply.
pub fn ask(requests: [Text], line_count: Int = 1) -> List<Text> {
  var operator = sign_in(), replies = List<Text>()
  for request in requests {
    operator.socket.add("{request}\n")
    for _ in 0..line_count { replies.push(operator.next_line()) }
  }

  replies
}

// Returns the ids of the commands in the reply to a `list`, a `resume` or a `history`, or none for
// `try_later`.
pub fn ask_for_ids(request: Str) -> List<Int>? {
  var operator = sign_in(), ids = List<Int>()
  operator.socket.add("{request}\n")
  first_line = operator.next_line()
  if first_line == "error try_later" { return none }

  count = first_line.split(' ').get(1)?.to_int() else panic("{request} got {first_line}")
  for _ in 0..count {
    ids.push(operator.next_line().cut(' ').0.to_int() else panic("a line has no id"))
  }

  ids
}

// Tries to queue 1,000 commands, and returns the ids of those that were accepted.
pub fn fill(buoy: Str, value_size: Size = 4096) -> List<Int> {
  replies = ask(List.filled_by(1000, n => "queue {buoy} s{n} {"v".repeat(value_size)}"))
  replies.filter(reply => reply != "error try_later").map(reply => {
    reply.strip_prefix("ok ")?.to_int() else panic("a command got the reply {reply}")
  })
}

pub fn receive(socket: net.Conn) -> Frame {
  var input = List<u8>()
  loop {
    if frame.decode(input) is :whole(heard, _) { return heard }
    input.extend(socket.next() else panic("the server hung up"))
  }
}

// Announces an id on a new connection.
pub fn say_hello(buoy: Str, applied: CommandId = 0) -> net.Conn {
  socket = net.connect("127.0.0.1", port(0))
  socket.add(frame.encode(:hello(applied, token_of(buoy))))
  socket
}

// Says hello, and hangs up once it has an answer.
pub fn call(buoy: Str, applied: CommandId = 0) -> Frame { receive(say_hello(buoy, applied)) }

// Has each buoy call while there's room, so that it's served later even if it gets no commands.
pub fn introduce(buoys: [Text]) {
  for buoy in buoys { check(call(buoy) is :done, "a new buoy wasn't served") }
}

pub fn is_command(heard: Frame, id: CommandId) -> Bool { heard is :command(next) and next.id == id }

// Announces id 0, acknowledges everything, and returns the commands that came.
pub fn pull_commands(buoy: Str) -> List<Command> {
  socket = say_hello(buoy)
  var commands = List<Command>()
  loop {
    heard = receive(socket)
    if heard is :done { return commands }
    :command(next) = heard else panic("the buoy was refused")
    commands.push(next)
    socket.add(frame.encode(:acknowledge(next.id)))
  }
}

// The same, for just their ids.
pub fn pull_all(buoy: Str) -> List<Int> { pull_commands(buoy).map(next => Int(next.id)) }
