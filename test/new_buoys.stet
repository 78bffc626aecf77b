// Fills the built server's memory, and then has a large fleet call for the first time.
import ./driver { save_tokens, start_under, stop }
import ./scenes { call_for_the_first_time, check_still_serving, fill_the_smallest_memory }

fn main() {
  newcomers = List.filled_by(9000, n => "f{n}")
  save_tokens(List.filled_by(3, n => "b{n}") + newcomers)

  first_run = start_under("16M")
  fill_the_smallest_memory()
  call_for_the_first_time(newcomers)
  check_still_serving("b0", withdrawn: 2)
  stop(first_run)

  second_run = start_under("16M")
  check_still_serving("b0", withdrawn: 3)
  stop(second_run)
}
