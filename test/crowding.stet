// Has one buoy say hello to the built server on more connections than its port can hold, and close
// none. Another buoy has to be served all the while.
import tasks
import ../src/frame
import ./driver { ask, check, pull_all, receive, save_tokens, say_hello, start_under, stop }

fn check_nemo_is_served(id: Int) {
  check(ask(["queue nemo rate 10"]) == ["ok {id}"], "nemo's command wasn't queued")
  check(pull_all("nemo") == [id], "nemo wasn't served")
}

fn main() {
  save_tokens(["argo", "nemo"])
  server = start_under("16M")  // Under this limit the port holds 32 connections.
  check(ask(["queue argo depth 500"]) == ["ok 1"], "argo's command wasn't queued")

  answered = List.filled_by(400, _ => {
    socket = say_hello("argo")
    check(receive(socket) is :command(_), "argo wasn't served")
    socket
  })

  check_nemo_is_served(1)
  for socket in answered[..396] { check(socket.next() is none, "a closed connection got more") }

  // These don't wait for an answer, so they come faster than the disk can sync.
  (unanswered, _) = tasks.all(
    () => List.filled_by(400, _ => say_hello("argo")),
    () => {
      for id in 2..12 { check_nemo_is_served(id) }
    },
  )

  // The server may read those hellos in any order, and the last four that it reads stay.
  heard = unanswered.filter_map(socket => socket.next())
  check(heard.size >= 4, "argo's last hellos weren't served")
  check(heard.all(bytes => frame.decode(bytes) is :whole(:command(_), _)), "argo was refused")
  check(pull_all("argo") == [1], "argo lost its command")
  stop(server)
}
