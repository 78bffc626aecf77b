// Fills the built server's memory, and then has a large fleet call for the first time.
import ./driver { ask, call, check, fill, is_command, save_tokens, start_under, stop }

fn check_that_b0_is_served(withdrawn: Int) {
  check(is_command(call("b0"), 1), "b0 wasn't served")
  check(ask(["withdraw b0 {withdrawn}"]) == ["ok unsent"], "a withdrawal failed")
}

fn main() {
  filled = List.filled_by(3, n => "b{n}")
  newcomers = List.filled_by(9000, n => "f{n}")
  save_tokens(filled + newcomers)

  first_run = start_under("16M")
  check(filled.map(buoy => fill(buoy))[2].size < 1000, "memory didn't run short")
  for buoy in newcomers {
    check(call(buoy) is :done | :refused(:try_later), "a new buoy got a wrong answer")
  }

  check_that_b0_is_served(2)
  stop(first_run)

  second_run = start_under("16M")
  check_that_b0_is_served(3)
  stop(second_run)
}
