// One server's life, in order: mistaken resumes, a modem in a loop, a restore from a backup, and a
// shutdown on a slow disk.
import tasks
import server/scenarios { close, main_host, send_sigterm, set_disk_fault, start, write_bytes }
import ./harness { acknowledge, ask, hello, redial, state_after, surface, token_of, with_server }

with scenarios

fn resume_within_the_limit() {
  expect write_bytes("ann", "login {token_of("ann")}\n", 1s).bytes() == "ok\n"
  for (request, reply) in [
    ("queue argo depth 500", "ok 1"),
    ("resume argo 4294967295", "error too_far"),
    ("resume argo 1000002", "error too_far"),
    ("list argo", "ok 1 pending, last acknowledged 0\n1 waiting depth 500"),
    ("resume argo 1000001", "ok 1 dropped\n1 dropped depth 500"),
    ("resume argo 1000001", "error not_ahead"),
    ("resume argo 2000001", "ok 0 dropped"),
    ("queue argo depth 900", "ok 2000002"),
  ] {
    expect write_bytes("ann", "{request}\n", 1s).bytes().utf8_lossy() == "{reply}\n"
  }

  close("ann")
  send_sigterm()
  start([])
  expect ask("resume argo 3000003") == "error too_far"
  expect ask("resume nemo 1000001") == "error too_far"
  expect ask("queue nemo rate 10") == "ok 1"
}

fn sign_in_a_fifth_time() {
  for link in ["A", "B", "C", "D"] {
    expect surface(link, "argo", 2_000_001) == "2000002 depth 900"
  }

  greeting = hello("argo", 2_000_001)
  redial("cut")
  expect state_after("cut", greeting[..greeting.size - 1]) == "open"
  close("cut")
  expect surface("wrong", "stranger", 2_000_001) == "refused bad_token, closed"
  expect surface("nemo", "nemo", 0) == "1 rate 10"
  for link in ["A", "B", "C", "D"] { expect state_after(link) == "open" }

  expect surface("E", "argo", 2_000_001) == "2000002 depth 900"
  expect state_after("A") == "closed"
  expect ask("list argo") == "ok 1 pending, last acknowledged 2000001\n2000002 sent depth 900"
  expect acknowledge("B", 2_000_002) == "done, closed"
  expect surface("F", "argo", 0) == "done, closed"
  for link in ["C", "D", "E"] { expect state_after(link) == "open" }
}

fn say_hello_in_a_loop() {
  expect ask("queue argo rate 5") == "ok 2000003"
  looped = List.filled_by(200, n => "loop {n}")
  for link in looped { expect surface(link, "argo", 2_000_002) == "2000003 rate 5" }

  for link in ["C", "D", "E"] { expect state_after(link) == "closed" }
  for link in looped[..196] { expect state_after(link) == "closed" }
  for link in looped[196..] { expect state_after(link) == "open" }
  expect state_after("nemo") == "open"
}

fn restore_from_a_backup() {
  send_sigterm()
  backup = main_host().edit_disk(disk => copy disk.files)
  start([])
  expect ask("queue nemo depth 600") == "ok 2"
  expect surface("nemo", "nemo", 0) == "1 rate 10"
  expect acknowledge("nemo", 1) == "2 depth 600"
  expect acknowledge("nemo", 2) == "done, closed"

  send_sigterm()
  main_host().edit_disk(disk => { disk.files = backup })
  start([])
  expect ask("list nemo") == "ok 1 pending, last acknowledged 0\n1 sent rate 10"
  expect ask("resume nemo 100000") == "ok 1 dropped\n1 dropped rate 10"
  expect ask("queue nemo depth 900") == "ok 100001"
  expect surface("nemo", "nemo", 1) == "100001 depth 900"
}

fn shut_down_on_a_slow_disk() {
  set_disk_fault(:slow(10s))
  (reply, _) = tasks.all(
    () => ask("queue nemo depth 50"),
    () => {
      _ = tasks.sleep(1s)
      send_sigterm()
    },
  )

  expect reply.lines()[0] == "error outcome_unknown"
  set_disk_fault(:ok)
  start([])
  expect ask("list nemo") == "ok 1 pending, last acknowledged 100000\n100002 waiting depth 50"
}

test "a server keeps its queues through mistaken resumes, a looping modem, a restore and a shutdown" {
  with_server(() => {
    resume_within_the_limit()
    sign_in_a_fifth_time()
    say_hello_in_a_loop()
    restore_from_a_backup()
    shut_down_on_a_slow_disk()
  })
}
