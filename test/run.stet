// Tries the built server on real sockets and a real disk: the largest queue, a kill, and a fleet
// that surfaces all at once.
//
// It runs in an empty folder, with the program's path in PROGRAM. PORT and the next port are free.
import exec
import io
import net
import settings
import streams
import tasks
import ../src/frame { Frame }

const fleet_size = 300

fn check(holds: Bool, problem: Str) {
  if not holds { panic("{problem}") }
}

fn port(offset: Int) -> net.Port {
  first = settings.port("PORT") else panic("PORT isn't set")
  net.Port.of(first.number() + offset) else panic("PORT is too high")
}

fn token_of(name: Str) -> Text { "{name}-token-0123456789" }

fn start_server() -> exec.Child {
  program = Env.get("PROGRAM") else panic("PROGRAM isn't set")
  arguments: List<Text> = [
    "--buoys=127.0.0.1:{port(0).number()}",
    "--operators=127.0.0.1:{port(1).number()}",
    "--buoy-tokens=buoys.txt",
    "--operator-tokens=operators.txt",
    "--data=data",
  ]

  command = exec.any_program(program, arguments)
  :started(server) = exec.start(command, exec.Start { output: :pipe, error: :inherit })
    else panic("the server didn't start")
  output = Exec.stream(server, :output) else panic("the output is a pipe")
  var lines = streams.LineReader.new(1024)
  for _ in 0..2 {
    check(output.next_line(edit lines), "the server didn't listen")
  }

  server
}

// Signs in as an operator, and returns the first `line_count` lines of each reply.
fn ask(requests: [Text], line_count: Int = 1) -> List<Text> {
  socket = net.connect("127.0.0.1", port(1))
  var lines = streams.LineReader.new(8192), replies = List<Text>()
  socket.add("login {token_of("ann")}\n")
  check(socket.next_line(edit lines) and lines.line() == "ok", "the operator wasn't let in")
  for request in requests {
    socket.add("{request}\n")
    for _ in 0..line_count {
      check(socket.next_line(edit lines), "a reply is missing")
      replies.push(lines.line().utf8_lossy())
    }
  }

  replies
}

fn receive(socket: net.Conn) -> Frame {
  var input = List<u8>()
  loop {
    if frame.decode(input) is :whole(heard, _) { return heard }
    input.extend(socket.next() else panic("the server hung up"))
  }
}

// Announces id 0, acknowledges everything, and returns the ids that came.
fn pull_all(buoy: Str) -> List<Int> {
  socket = net.connect("127.0.0.1", port(0))
  socket.add(frame.encode(:hello(0, token_of(buoy))))
  var ids = List<Int>()
  loop {
    heard = receive(socket)
    if heard is :done { return ids }
    :command(next) = heard else panic("the buoy was refused")
    ids.push(next.id)
    socket.add(frame.encode(:acknowledge(next.id)))
  }
}

fn main() {
  fleet = List.filled_by(fleet_size, n => "buoy{n}")
  io.save("buoys.txt", (fleet + ["full"]).map(name => "{name} 0 {token_of(name)}\n").join(""))
  io.save("operators.txt", "ann 0 {token_of("ann")}\n")

  first_run = start_server()
  _ = tasks.map(fleet, max_tasks: 20, buoy => {
    replies = ask(["depth 500", "rate 10", "depth 900"].map(words => "queue {buoy} {words}"))
    check(replies == ["ok 1", "ok 2", "ok 3"], "a buoy's commands got the wrong ids")
  })

  largest = ask(List.filled_by(1001, n => "queue full {n.zero_pad(64)} {"v".repeat(4096)}"))
  check(largest[999..] == ["ok 1000", "error too_many_settings"], "the queue's limit is wrong")
  _ = exec.stop(first_run, :kill, 10s)

  second_run = start_server()
  check(ask(["list full"], 1001)[1000].starts_with("1000 waiting "), "the listing is wrong")
  _ = tasks.map(fleet, buoy => check(pull_all(buoy) == [2, 3], "a buoy got the wrong commands"))
  check(exec.stop(second_run, :term, 30s) is :exited(0), "the server didn't stop cleanly")

  third_run = start_server()
  _ = tasks.map(fleet, buoy => check(pull_all(buoy).is_empty(), "a command was sent again"))
  check(pull_all("full") == List.filled_by(1000, n => n + 1), "the full queue lost commands")
  check(exec.stop(third_run, :term, 30s) is :exited(0), "the server didn't stop cleanly")
}
