// Goes on from src/season.tests on the built server, with a large fleet under 16 MB, large listings
// under 64 MB, and then odd input with no limit.
import tasks
import ../src/command { Command }
import ../src/envelope { Envelope }
import ../src/frame { Reason }
import ../src/utc
import ./driver {
  ask, ask_for_ids, ask_for_lines, begin, call, check, fill, is_command, pull_commands, receive,
  run_a_second_server, save_tokens, start_server, start_under, stop, token_of, transmit, type_in,
}
import ./scenes {
  beside_unread_listings, call_for_the_first_time, check_still_serving, fill_the_smallest_memory,
  list_at_once, queue_one_each, surface_together,
}

// Leaves argo and nemo with the ids, the queues and the full histories that the season left them.
fn catch_up() {
  _ = ask(["resume argo 1000000", "resume argo 2000000", "resume argo 2000012"])
  check(fill("argo").last() == 2_001_012, "argo has the wrong ids")
  check(ask_for_ids("resume argo 2001012")?.size == 1000, "argo's commands weren't dropped")

  _ = ask(["resume nemo 100005"])
  _ = fill("nemo", 200)
  _ = ask(["queue nemo s1 1"])
  check(fill("nemo", 1).first() == 101_007, "nemo has the wrong ids")
}

fn check_nemo_is_served() {
  check(is_command(call("nemo", 100_005), 101_007), "nemo wasn't served")
}

fn serve_a_large_fleet(fleet: [Text]) {
  server = start_under("16M")
  queue_one_each(fleet[..200], "500")
  fill_the_smallest_memory()
  _ = surface_together(fleet[..200])
  _ = tasks.sleep(1s)
  for buoy in fleet[..200] { check(is_command(call(buoy), 1), "a buoy wasn't served") }

  call_for_the_first_time(fleet[200..])
  check_still_serving("b0", withdrawn: 3)
  stop(server)

  restarted = start_under("16M")
  check_still_serving("b0", withdrawn: 4)
  check_nemo_is_served()
  stop(restarted)
}

fn serve_large_listings(dozen: [Text]) {
  server = start_under("64M")
  for buoy in dozen[3..6] { check(fill(buoy).size == 1000, "there was no room") }

  list_at_once(["b3", "b3", "b4", "b4", "b5", "b5"])
  beside_unread_listings("b3", () => {
    check(dozen[6..].any(buoy => fill(buoy).size < 1000), "memory didn't run short")
    _ = tasks.all(
      () => {
        for _ in 0..40 {
          _ = tasks.sleep(100ms)
          _ = fill("b11")
        }
      },
      () => {
        for _ in 0..20 {
          check_nemo_is_served()
          _ = tasks.sleep(200ms)
        }
      },
    )
  })

  stop(server)
}

// Returns the history's lines, with T in place of each time.
fn untimed_history(buoy: Str) -> List<Text> {
  lines = ask_for_lines("history {buoy}") else panic("a history was put off")
  lines.map(line => {
    line.split(' ').map(word => if utc.parse(word) is none { Text(word) } else { "T" }).join(" ")
  })
}

fn look_back() {
  listing = ask(["list f0"], 2)
  check(listing == ["ok 1 pending, last acknowledged 0", "1 sent depth 500"], "f0's queue is wrong")

  lines = List.filled_by(3, n => "{n + 2} T withdrawn unsent s{n + 2} {"v".repeat(200)}...")
  past = untimed_history("b0")
  check(past[0] == "ok 3 ended, last heard T" and past[1..] == lines, "b0's history is wrong")
}

fn end_lines_with_cr_lf() {
  socket = type_in("login {token_of("ann")}\r\nqueue argo depth 500\r\nlist argo\r\n")
  Net.shutdown(socket)
  var replies = List<u8>()
  while socket.next() is some(more) { replies.extend(more) }

  listing = "ok 1 pending, last acknowledged 2001012\n2001013 waiting depth 500\n"
  check(replies == "ok\nok 2001013\n{listing}", "lines that end in CR LF got the wrong replies")
}

fn amend_with_spaces() {
  reload = "queue argo mission reload"
  replies = ask([reload, reload, "amend argo 02001013  900 "])
  check(replies == ["ok 2001014", "ok 2001015", "ok"], "a request got the wrong reply")
  check(
    pull_commands("argo", 2_001_012) == [
      Command { id: 2_001_013, setting: "depth", value: " 900 " },
      Command { id: 2_001_015, setting: "mission", value: "reload" },
    ],
    "argo got the wrong commands",
  )

  lines = untimed_history("argo")[1..]
  check(lines.size == 1000 and lines[0].starts_with("2000016 "), "argo's history begins wrongly")
  check(
    lines[997..] == [
      "2001014 T replaced unsent mission reload",
      "2001013 T done acknowledged depth  900 ",
      "2001015 T done acknowledged mission reload",
    ],
    "argo's history ends wrongly",
  )
}

fn send_bad_lines() {
  bad_lines: List<List<u8>> = [
    concat(["list argo "]),
    concat(["LIST argo"]),
    concat(["withdraw argo +1"]),
    concat(["withdraw nobody x"]),
    concat(["queue argo depth 5\t0"]),
    concat(["queue argo depth ", [0xFF]]),
    concat(["queue argo depth \u{202E}"]),
  ]

  for line in bad_lines {
    var operator = begin(line)
    check(operator.next_line() == "error bad_request", "a bad line got the wrong reply")
    check(operator.is_disconnected(), "a bad line left its connection open")
  }

  check(ask(["list argo"]) == ["ok 0 pending, last acknowledged 2001015"], "a bad line was run")
}

fn check_is_refused(bytes: [u8], reason: Reason) {
  link = transmit(bytes)
  check(receive(link) == :refused(reason) and link.next() is none, "a bad hello wasn't refused")
}

fn hello_with_token_of_size(size: Size) -> List<u8> {
  envelope.seal(Envelope { kind: 'H', body: concat([u32(0).be_bytes(), "x".repeat(size)]) })
}

fn send_bad_hellos() {
  past = ask_for_lines("history argo")
  check_is_refused(envelope.seal(Envelope { kind: 'H', body: [] }), :bad_frame)
  check_is_refused(hello_with_token_of_size(0), :bad_token)
  check_is_refused(hello_with_token_of_size(1024), :bad_token)
  check_is_refused(hello_with_token_of_size(1025), :bad_frame)
  check_is_refused([0x48, 0x20, 0x01], :bad_frame)
  check(ask_for_lines("history argo") == past, "a bad hello changed the history")
}

fn start_a_second_server() {
  check(run_a_second_server() is :exited(3), "a second server didn't exit with 3")
  check(ask(["queue argo rate 10"]) == ["ok 2001016"], "the first server was disturbed")
  check(is_command(call("argo", 2_001_015), 2_001_016), "argo wasn't served")
}

fn serve_odd_input() {
  server = start_server()
  look_back()
  end_lines_with_cr_lf()
  amend_with_spaces()
  send_bad_lines()
  send_bad_hellos()
  start_a_second_server()
  stop(server)
}

fn main() {
  dozen = List.filled_by(12, n => "b{n}")
  fleet = List.filled_by(9000, n => "f{n}")
  save_tokens(["argo", "nemo"])
  unlimited = start_server()
  catch_up()
  stop(unlimited)

  save_tokens(dozen + fleet + ["argo", "nemo"])
  serve_a_large_fleet(fleet)
  serve_large_listings(dozen)
  serve_odd_input()
}
