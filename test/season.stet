// Goes on from src/season.tests on the built server, with a large fleet under 16 MB and then 64 MB.
import tasks
import ./driver {
  ask, ask_for_ids, call, check, fill, is_command, save_tokens, start_server, start_under, stop,
}
import ./scenes {
  beside_unread_listings, call_for_the_first_time, check_still_serving, fill_the_smallest_memory,
  list_at_once, queue_one_each, surface_together,
}

// Leaves argo and nemo with the ids, the queues and the full histories that the season left them.
fn catch_up() {
  _ = ask(["resume argo 1000000", "resume argo 2000000", "resume argo 2000012"])
  check(fill("argo").last() == 2_001_012, "argo has the wrong ids")
  check(ask_for_ids("resume argo 2001012")?.size == 1000, "argo's commands weren't dropped")

  _ = ask(["resume nemo 100005"])
  _ = fill("nemo", 200)
  _ = ask(["queue nemo s1 1"])
  check(fill("nemo", 1).first() == 101_007, "nemo has the wrong ids")
}

fn check_nemo_is_served() {
  check(is_command(call("nemo", 100_005), 101_007), "nemo wasn't served")
}

fn serve_a_large_fleet(fleet: [Text]) {
  server = start_under("16M")
  queue_one_each(fleet[..200], "500")
  fill_the_smallest_memory()
  _ = surface_together(fleet[..200])
  _ = tasks.sleep(1s)
  for buoy in fleet[..200] { check(is_command(call(buoy), 1), "a buoy wasn't served") }

  call_for_the_first_time(fleet[200..])
  check_still_serving("b0", withdrawn: 3)
  stop(server)

  restarted = start_under("16M")
  check_still_serving("b0", withdrawn: 4)
  check_nemo_is_served()
  stop(restarted)
}

fn serve_large_listings(dozen: [Text]) {
  server = start_under("64M")
  for buoy in dozen[3..6] { check(fill(buoy).size == 1000, "there was no room") }

  list_at_once(["b3", "b3", "b4", "b4", "b5", "b5"])
  beside_unread_listings("b3", () => {
    check(dozen[6..].any(buoy => fill(buoy).size < 1000), "memory didn't run short")
    _ = tasks.all(
      () => {
        for _ in 0..40 {
          _ = tasks.sleep(100ms)
          _ = fill("b11")
        }
      },
      () => {
        for _ in 0..20 {
          check_nemo_is_served()
          _ = tasks.sleep(200ms)
        }
      },
    )
  })

  stop(server)
}

fn main() {
  dozen = List.filled_by(12, n => "b{n}")
  fleet = List.filled_by(9000, n => "f{n}")
  save_tokens(["argo", "nemo"])
  unlimited = start_server()
  catch_up()
  stop(unlimited)

  save_tokens(dozen + fleet + ["argo", "nemo"])
  serve_a_large_fleet(fleet)
  serve_large_listings(dozen)
}
