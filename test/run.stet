// A short check of the built server, for what a simulation can't show: real sockets, speed and
// memory. Add your spec's largest sizes and loads here. Tests of behavior, races and failures go in
// src/main.tests.
//
// stet runs this in an empty folder, with the program's path in PROGRAM and a free port in PORT.
// For more ports, use the next few.
import exec
import io
import net
import settings
import unix

fn main() {
  program = Env.get("PROGRAM") else panic("PROGRAM isn't set")
  port = settings.port("PORT") else panic("PORT isn't set")
  io.save("operators.txt", "ann 0 ann-token-0123456789\n")
  io.save("buoys.txt", "argo 0 argo-token-0123456789\n")
  command = exec.any_program(program, [
    "--buoys",
    "127.0.0.1:{port.number() + 1}",
    "--operators",
    "127.0.0.1:{port}",
    "--operator-tokens",
    "operators.txt",
    "--buoy-tokens",
    "buoys.txt",
    "--data",
    "data",
  ])
  :started(server) = exec.start(command, exec.Start { output: :pipe, error: :inherit })
    else panic("the server didn't start")
  if Exec.stream(server, :output)?.next() is none { panic("the server didn't start") }

  var clients = List<net.Conn>(), ids = List<Int>()
  for _ in 0..100 { clients.push(net.connect("127.0.0.1", port)) }
  for client in clients {
    client.add("login ann-token-0123456789\n".bytes)
    if client.next() is none { panic("no greeting") }
  }

  for client in clients { client.add("queue argo depth 500\n".bytes) }
  for client in clients {
    ids.push(
      (client.next() else []).utf8_lossy().trim().trim_prefix("ok ").to_int() else panic("no id")
    )
  }

  if ids.sorted() != List.filled_by(100, i => i + 1) { panic("wrong ids") }

  // On Windows, :term is a kill.
  stopped = exec.stop(server, :term, 10s)
  if stopped is not :exited(0) and Process.system() is not :windows {
    panic("the server didn't stop cleanly")
  }
}
