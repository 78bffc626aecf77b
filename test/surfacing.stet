// Fills the built server's memory, and then has 200 buoys surface together, or 200 strangers call
// at each port.
import tasks
import ../src/frame
import ./driver {
  ask, begin_a_frame, begin_a_line, call, check, fill, is_command, is_put_off, receive, save_tokens,
  say_hello, start_under, stop,
}

fn surface_together(fleet: [Text]) {
  links = fleet.map(buoy => say_hello(buoy))
  heard = links.map(link => receive(link))
  check(heard.all(each => is_command(each, 1) or is_put_off(each)), "a buoy got a wrong answer")
  check(heard.count(each => is_command(each, 1)) >= 30, "too few buoys were served")
  check(ask(["withdraw b0 2"]) == ["ok unsent"], "the operator wasn't served")
}

fn surface_among_strangers(fleet: [Text]) {
  _strangers = List.filled_by(200, _ => (begin_a_frame(), begin_a_line()))
  _ = tasks.sleep(1s)
  for buoy in fleet[..20] {
    check(is_command(call(buoy), 1), "strangers shut a buoy out")
  }

  check(ask(["withdraw b0 3"]) == ["ok unsent"], "the operator wasn't served")
}

// Each buoy that's let in repeats a stale acknowledgement, far faster than those can be saved.
fn surface_in_a_loop(fleet: [Text]) {
  stale = frame.encode(:acknowledge(0))
  frames = concat([List.filled(7000, stale).join([]), frame.encode(:acknowledge(1))])
  links = fleet.map(buoy => say_hello(buoy))
  _ = tasks.map(links, link => {
    if is_put_off(receive(link)) { return }
    link.add(frames)
    check(receive(link) is :done, "a buoy's last acknowledgement wasn't taken")
  })
}

fn main() {
  fleet = List.filled_by(200, n => "f{n}")
  save_tokens(fleet + ["b0", "b1", "b2"])
  server = start_under("16M")
  replies = ask(fleet.map(buoy => "queue {buoy} depth {"v".repeat(4096)}"))
  check(replies.all(reply => reply == "ok 1"), "there was no room")
  check(["b0", "b1", "b2"].map(buoy => fill(buoy))[2].size < 1000, "memory didn't run short")

  surface_together(fleet)
  _ = tasks.sleep(1s)
  surface_among_strangers(fleet)
  _ = tasks.sleep(1s)
  surface_in_a_loop(fleet)
  stop(server)
}
