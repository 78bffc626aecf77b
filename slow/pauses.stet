// Leaves the built server's replies unread for nearly ten minutes. Only a real system gives up on
// what a closed socket still had to send, so some of these are just long enough to end there.
import tasks
import ../test/driver { begin, check, fill, save_tokens, start_server, stop }

fn main() {
  value_sizes: [Size] = [100, 140, 180, 220, 4096]
  buoys = List.filled_by(2 * value_sizes.size, n => "b{n}")
  save_tokens(buoys)
  server = start_server()
  _ = tasks.map_index(buoys.size, n => {
    ids = fill(buoys[n], value_sizes[n / 2])
    var operator = begin("resume {buoys[n]} 1000")
    if n % 2 == 1 { operator.close_sending_side() }
    _ = tasks.sleep(590s)
    check(operator.read_ids() == ids, "a resume's report is wrong")
  })

  stop(server)
}
