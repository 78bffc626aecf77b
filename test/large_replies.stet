// Asks the built server for its largest replies when its memory is full.
import exec
import ./driver { ask, check, fill, save_tokens, start_server }

fn main() {
  buoys = List.filled_by(8, n => "buoy{n}")
  save_tokens(buoys)
  server = start_server([exec.EnvVar { name: "STET_MEMORY", value: "32M" }])
  queued = buoys.map(buoy => fill(buoy))
  check(queued[0].size == 1000 and queued[7].size < 1000, "memory didn't run short")

  report = ask(["resume buoy0 1000"], 1001)
  check(report[1000].starts_with("1000 dropped s999 "), "the report is wrong")
  check(exec.stop(server, :term, 30s) is :exited(0), "the server didn't stop cleanly")
}
