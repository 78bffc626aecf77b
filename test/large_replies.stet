// Asks the built server for its largest replies, under several memory limits and at each step from
// empty to full and back. A reply has to name every command, though a listing may be refused.
import io
import tasks
import ./driver { ask_for_ids, begin, check, fill, introduce, save_tokens, start_under, stop }

fn check_listing(buoy: Str, queued: [Int]) {
  if ask_for_ids("list {buoy}") is some(listed) { check(listed == queued, "a listing is wrong") }
}

fn fill_and_empty(memory_limit: Literal, buoy_count: Size) {
  buoys = List.filled_by(buoy_count, n => "buoy{n}-{memory_limit}")
  save_tokens(buoys)
  server = start_under(memory_limit)
  introduce(buoys)
  queued = buoys.map(buoy => {
    ids = fill(buoy)
    check_listing(buoy, ids)
    ids
  })

  check(queued[0].size == 1000 and queued[buoys.size - 1].size < 1000, "memory didn't run short")
  for n, buoy in buoys {
    check_listing(buoy, queued[n])
    check(ask_for_ids("resume {buoy} 1000") == queued[n], "a resume's report is wrong")
  }

  stop(server)
}

// Under this limit the replies' share holds one resume, so a second only runs if that's given back.
fn hang_up_in_a_reply() {
  buoys = List.filled_by(16, n => "abandoned{n}")
  save_tokens(buoys)
  server = start_under("16M")
  introduce(buoys)
  queued = buoys.map(buoy => fill(buoy, 600))
  check(queued[15].is_empty(), "memory didn't run short")

  for buoy in buoys[..4] {
    var operator = begin("resume {buoy} 1000")
    check(operator.next_line() == "ok 1000 dropped", "a resume was refused")
    _ = take operator
    _ = tasks.sleep(200ms)
    check(fill(buoys[15]).size < 1000, "memory didn't run short again")
  }

  stop(server)
}

fn main() {
  fill_and_empty("16M", 4)  // The runtime allows no lower limit.
  fill_and_empty("24M", 6)
  fill_and_empty("32M", 8)
  fill_and_empty("48M", 12)
  io.remove_tree("data")
  hang_up_in_a_reply()
}
