// Fills the built server's memory, and then has 200 buoys surface together, or 200 strangers call
// at each port.
import tasks
import ../src/frame
import ./driver {
  begin_a_frame, begin_a_line, call, check, is_command, is_put_off, receive, save_tokens, say_hello,
  start_under, stop,
}
import ./scenes { check_withdrawal, fill_the_smallest_memory, queue_one_each, surface_together }

fn surface_among_strangers(fleet: [Text]) {
  _strangers = List.filled_by(200, _ => (begin_a_frame(), begin_a_line()))
  _ = tasks.sleep(1s)
  for buoy in fleet[..20] {
    check(is_command(call(buoy), 1), "strangers shut a buoy out")
  }

  check_withdrawal("b0", 3)
}

// Each buoy that's let in repeats a stale acknowledgement, far faster than those can be saved.
fn surface_in_a_loop(fleet: [Text]) {
  stale = frame.encode(:acknowledge(0))
  frames = concat([List.filled(7000, stale).join([]), frame.encode(:acknowledge(1))])
  links = fleet.map(buoy => say_hello(buoy))
  _ = tasks.map(links, link => {
    if is_put_off(receive(link)) { return }
    link.add(frames)
    check(receive(link) is :done, "a buoy's last acknowledgement wasn't taken")
  })
}

fn main() {
  fleet = List.filled_by(200, n => "f{n}")
  save_tokens(fleet + ["b0", "b1", "b2"])
  server = start_under("16M")
  queue_one_each(fleet, "v".repeat(4096))
  fill_the_smallest_memory()

  check(surface_together(fleet) >= 30, "too few buoys were served")
  _ = tasks.sleep(1s)
  surface_among_strangers(fleet)
  _ = tasks.sleep(1s)
  surface_in_a_loop(fleet)
  stop(server)
}
