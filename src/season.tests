// One server's life, in order: mistaken resumes, a modem in a loop, a restore from a backup, a
// shutdown on a slow disk, and then commands that are withdrawn, expire, are amended or
// are dropped.
import server/scenarios {
  close, kill, main_host, send_sigterm, set_disk_fault, start, wait, write_bytes,
}
import ./frame
import ./harness {
  acknowledge, ask, deadline_in, expect_replies, fill, hello, redial, shut_down_while_saving,
  sign_in, state_after, surface, transmit, untimed_history, wait_until, with_server,
}

with scenarios

fn resume_within_the_limit() {
  expect_replies([
    ("queue argo depth 500", "ok 1"),
    ("resume argo 4294967295", "error too_far"),
    ("resume argo 1000002", "error too_far"),
    ("list argo", "ok 1 pending, last acknowledged 0\n1 waiting depth 500"),
    ("resume argo 1000001", "ok 1 dropped\n1 dropped depth 500"),
    ("resume argo 1000001", "error not_ahead"),
    ("resume argo 2000001", "ok 0 dropped"),
    ("queue argo depth 900", "ok 2000002"),
  ])
  send_sigterm()
  start([])
  expect ask("resume argo 3000003") == "error too_far"
  expect ask("resume nemo 1000001") == "error too_far"
  expect ask("queue nemo rate 10") == "ok 1"
}

fn sign_in_a_fifth_time() {
  for link in ["A", "B", "C", "D"] {
    expect surface(link, "argo", 2_000_001) == "2000002 depth 900"
  }

  greeting = hello("argo", 2_000_001)
  redial("cut")
  expect state_after("cut", greeting[..greeting.size - 1]) == "open"
  close("cut")
  expect surface("wrong", "stranger", 2_000_001) == "refused bad_token, closed"
  expect surface("nemo", "nemo", 0) == "1 rate 10"
  for link in ["A", "B", "C", "D"] { expect state_after(link) == "open" }

  expect surface("E", "argo", 2_000_001) == "2000002 depth 900"
  expect state_after("A") == "closed"
  expect ask("list argo") == "ok 1 pending, last acknowledged 2000001\n2000002 sent depth 900"
  expect acknowledge("B", 2_000_002) == "done, closed"
  expect surface("F", "argo", 0) == "done, closed"
  for link in ["C", "D", "E"] { expect state_after(link) == "open" }
}

fn say_hello_in_a_loop() {
  expect ask("queue argo rate 5") == "ok 2000003"
  looped = List.filled_by(200, n => "loop {n}")
  for link in looped { expect surface(link, "argo", 2_000_002) == "2000003 rate 5" }

  for link in ["C", "D", "E"] { expect state_after(link) == "closed" }
  for link in looped[..196] { expect state_after(link) == "closed" }
  for link in looped[196..] { expect state_after(link) == "open" }
  expect state_after("nemo") == "open"
}

fn restore_from_a_backup() {
  send_sigterm()
  backup = main_host().edit_disk(disk => copy disk.files)
  start([])
  expect ask("queue nemo depth 600") == "ok 2"
  expect surface("nemo", "nemo", 0) == "1 rate 10"
  expect acknowledge("nemo", 1) == "2 depth 600"
  expect acknowledge("nemo", 2) == "done, closed"

  send_sigterm()
  main_host().edit_disk(disk => { disk.files = backup })
  start([])
  expect ask("list nemo") == "ok 1 pending, last acknowledged 0\n1 sent rate 10"
  expect ask("resume nemo 100000") == "ok 1 dropped\n1 dropped rate 10"
  expect ask("queue nemo depth 900") == "ok 100001"
  expect surface("nemo", "nemo", 1) == "100001 depth 900"
}

fn shut_down_on_a_slow_disk() {
  expect shut_down_while_saving("queue nemo depth 50") == "error outcome_unknown"
  set_disk_fault(:ok)
  start([])
  expect ask("list nemo") == "ok 1 pending, last acknowledged 100000\n100002 waiting depth 50"
}

fn history_line(buoy: Str, number: Size) -> Text { ask("history {buoy}").lines()[number] }

fn look_back() {
  expect untimed_history("argo") == [
    "ok 2 ended, last heard T",
    "1 T dropped unsent depth 500",
    "2000002 T done acknowledged depth 900",
  ]
  expect untimed_history("nemo") == [
    "ok 2 ended, last heard T",
    "1 T dropped acknowledged rate 10",
    "100001 T replaced sent depth 900",
  ]
}

fn withdraw_a_sent_command() {
  replaced = history_line("nemo", 2)
  expect surface("nemo", "nemo", 100_001) == "100002 depth 50"
  expect ask("withdraw nemo 100002") == "ok sent"
  expect ask("withdraw nemo 100002") == "error not_pending"
  close("nemo")
  expect surface("nemo", "nemo", 100_001) == "done, closed"
  expect history_line("nemo", 2) == replaced.replace(" sent ", " acknowledged ")
  expect untimed_history("nemo")[3..] == ["100002 T withdrawn sent depth 50"]
}

fn withdraw_a_replacement() {
  expect ask("queue nemo mission reload") == "ok 100003"
  expect ask("queue nemo mission abort") == "ok 100004"
  expect ask("withdraw nemo 100003") == "error not_pending"
  expect ask("withdraw nemo 100004") == "ok unsent"
  expect ask("queue nemo rate 20") == "ok 100005"
  kill()
  start([])
  expect surface("nemo", "nemo", 100_001) == "100005 rate 20"
  expect acknowledge("nemo", 100_005) == "done, closed"
  expect surface("nemo", "nemo", 100_004) == "done, closed"
  expect untimed_history("nemo")[3..] == [
    "100002 T withdrawn sent depth 50",
    "100003 T replaced unsent mission reload",
    "100004 T withdrawn unsent mission abort",
    "100005 T done acknowledged rate 20",
  ]
}

fn write_deadlines() {
  for (request, reply) in [
    ("argo 2020-01-01T00:00:00Z rate 1", "error too_late"),
    ("nobody 2020-01-01T00:00:00Z rate 1", "error unknown_buoy"),
    ("argo 2099-02-29T00:00:00Z rate 1", "error bad_request"),
    ("argo 2099-01-01T00:00Z rate 1", "error bad_request"),
    ("argo 2099-01-01T00:00:00Z depth 700", "ok 2000004"),
  ] {
    expect ask("queue_until {request}") == reply
  }

  expect ask("list argo").lines() == [
    "ok 2 pending, last acknowledged 2000002",
    "2000003 sent rate 5",
    "2000004 waiting/2099-01-01T00:00:00Z depth 700",
  ]
}

fn expire_while_stopped() {
  (deadline, written) = deadline_in(3s)
  expect ask("queue_until argo {written} rate 1") == "ok 2000005"
  send_sigterm()
  wait_until(deadline + 1s)
  start([])
  expect surface("argo", "argo", 2_000_002) == "2000004 depth 700"
  expect acknowledge("argo", 2_000_004) == "done, closed"
  expect untimed_history("argo")[3..] == [
    "2000003 T replaced sent rate 5",
    "2000005 T expired unsent rate 1",
    "2000004 T done acknowledged depth 700",
  ]
  expect history_line("argo", 4) == "2000005 {written} expired unsent rate 1"
}

fn expire_on_the_link() {
  (deadline, written) = deadline_in(3s)
  expect ask("queue_until argo {written} mission surface") == "ok 2000006"
  expect surface("argo", "argo", 2_000_004) == "2000006 mission surface"
  wait_until(deadline)
  expect ask("list argo") == "ok 0 pending, last acknowledged 2000004"
  shown = ask("history argo")
  expect shown.lines().last() == "2000006 {written} expired sent mission surface"

  acknowledgement = frame.encode(:acknowledge(2_000_006))
  expect transmit("argo", acknowledgement[..acknowledgement.size - 1]) == ""
  close("argo")
  expect ask("history argo") == shown
  expect surface("argo", "argo", 2_000_006) == "done, closed"
  expect history_line("argo", 6) == "2000006 {written} expired acknowledged mission surface"
}

fn expire_on_a_slow_disk() {
  (deadline, written) = deadline_in(3s)
  expect ask("queue_until argo {written} depth 5") == "ok 2000007"
  set_disk_fault(:slow(2s))
  wait_until(deadline - 1s)
  redial("argo")
  expect write_bytes("argo", hello("argo", 2_000_006), 20s).bytes() == frame.encode(:done)
  set_disk_fault(:ok)
  expect ask("history argo").lines()[7..] == ["2000007 {written} expired sent depth 5"]
}

fn expire_a_full_queue() {
  last_heard = history_line("nemo", 0).cut(',').1 else panic("the first line has a comma")
  (deadline, written) = deadline_in(5m)
  kept = "x".repeat(199)
  sign_in()
  for n in 1..=1000 {
    reply = write_bytes("ann", "queue_until nemo {written} s{n} {kept}é\n", 1s)
    expect reply.bytes() == "ok {100_005 + n}\n"
  }

  close("ann")
  expect ask("queue nemo depth 5") == "error too_many_settings"
  wait_until(deadline)
  expect ask("queue nemo depth 5") == "ok 101006"
  lines = List.filled_by(1000, n => "{100_006 + n} {written} expired unsent s{n + 1} {kept}...")
  expect ask("history nemo") == "ok 1000 ended,{last_heard}\n{lines.join("\n")}"
}

fn amend_in_place() {
  past = ask("history argo")
  expect ask("queue argo mission.file survey-7b") == "ok 2000008"
  expect ask("queue_until argo 2099-01-01T00:00:00Z depth 9000") == "ok 2000009"
  expect ask("queue argo mission reload") == "ok 2000010"
  expect ask("amend argo 2000008 survey-7c") == "ok"
  expect ask("amend argo 2000009 900") == "ok"
  expect ask("list argo").lines() == [
    "ok 3 pending, last acknowledged 2000006",
    "2000008 waiting mission.file survey-7c",
    "2000009 waiting/2099-01-01T00:00:00Z depth 900",
    "2000010 waiting mission reload",
  ]
  expect past.starts_with("ok 7 ended") and ask("history argo") == past
}

fn deliver_amended_values() {
  kill()
  start([])
  expect surface("argo", "argo", 2_000_006) == "2000008 mission.file survey-7c"
  expect acknowledge("argo", 2_000_008) == "2000009 depth 900"
  expect acknowledge("argo", 2_000_009) == "2000010 mission reload"
  expect acknowledge("argo", 2_000_010) == "done, closed"
  expect untimed_history("argo")[8..] == [
    "2000008 T done acknowledged mission.file survey-7c",
    "2000009 T done acknowledged depth 900",
    "2000010 T done acknowledged mission reload",
  ]
}

fn refuse_amendments() {
  expect_replies([
    ("amend argo 2000011 5", "error cannot_amend"),
    ("amend argo 0 5", "error cannot_amend"),
    ("amend argo 101006 5", "error cannot_amend"),
    ("amend nobody 1 5", "error unknown_buoy"),
  ])
  expect ask("amend nemo x 5") == "error bad_request"
  expect ask("amend nemo 101006 {"x".repeat(4097)}") == "error bad_request"
  expect ask("list nemo") == "ok 1 pending, last acknowledged 100005\n101006 waiting depth 5"
}

fn amend_again_and_again() {
  longest = "x".repeat(4096)
  expect ask("amend nemo 101006 {longest}") == "ok"
  expect ask("list nemo").lines()[1..] == ["101006 waiting depth {longest}"]
  expect ask("amend nemo 101006") == "ok"
  expect ask("list nemo").lines()[1..] == ["101006 waiting depth"]
  for _ in 0..2 { expect ask("amend nemo 101006 50 then 80") == "ok" }

  expect ask("withdraw nemo 101006") == "ok unsent"
  expect ask("amend nemo 101006 60") == "error cannot_amend"
  expect untimed_history("nemo")[1000..] == ["101006 T withdrawn unsent depth 50 then 80"]
}

fn amend_until_the_deadline() {
  (deadline, written) = deadline_in(3s)
  expect ask("queue_until argo {written} rate 1") == "ok 2000011"
  expect ask("amend argo 2000011 2") == "ok"
  wait_until(deadline)
  expect ask("amend argo 2000011 3") == "error cannot_amend"
  expect ask("history argo").lines()[11..] == ["2000011 {written} expired unsent rate 2"]
}

fn amend_in_a_full_queue() {
  sign_in()
  for n in 1..=1000 {
    expect write_bytes("ann", "queue nemo s{n} 1\n", 1s).bytes() == "ok {101_006 + n}\n"
  }

  close("ann")
  expect ask("amend nemo 101506 2") == "ok"
  var lines = List.filled_by(1000, n => "{101_007 + n} waiting s{n + 1} 1")
  lines[499] = "101506 waiting s500 2"
  expect ask("list nemo") == "ok 1000 pending, last acknowledged 100005\n{lines.join("\n")}"
  expect ask("queue nemo s500 3") == "ok 102007"
  expect untimed_history("nemo").last() == "101506 T replaced unsent s500 2"
}

fn amend_a_sent_command() {
  expect ask("queue argo depth 500") == "ok 2000012"
  expect surface("argo", "argo", 2_000_010) == "2000012 depth 500"
  close("argo")
  expect ask("amend argo 2000012 900") == "error cannot_amend"
  expect ask("amend argo 2000012 500") == "ok"
  expect ask("list argo") == "ok 1 pending, last acknowledged 2000010\n2000012 sent depth 500"
  expect surface("argo", "argo", 2_000_012) == "done, closed"
}

fn pause_in_a_reply() {
  fill("argo", first_id: 2_000_013)
  start_of_reply = write_bytes("ann", "resume argo 2001012\n", 0s).bytes()
  wait(1s)
  expect surface("argo", "argo", 2_000_012) == "done, closed"
  expect surface("nemo", "nemo", 100_005) == "101007 s1 1"
  wait(75s)

  lines = (start_of_reply + write_bytes("ann", "", 1s).bytes()).utf8_lossy().lines()
  expect lines.size == 1001 and lines[0] == "ok 1000 dropped"
  for n in 1..=1000 {
    expect lines[n] == "{2_000_012 + n} dropped s{n} {"v".repeat(4096)}"
  }

  expect write_bytes("ann", "withdraw argo 2001012\n", 1s).bytes() == "error not_pending\n"
}

// test/season.stet goes on from here, under memory limits.
test "a server keeps its queues and their histories through a season" {
  set_time_limit(120s)
  with_server(() => {
    resume_within_the_limit()
    sign_in_a_fifth_time()
    say_hello_in_a_loop()
    restore_from_a_backup()
    shut_down_on_a_slow_disk()

    look_back()
    withdraw_a_sent_command()
    withdraw_a_replacement()
    write_deadlines()
    expire_while_stopped()
    expire_on_the_link()
    expire_on_a_slow_disk()
    expire_a_full_queue()

    amend_in_place()
    deliver_amended_values()
    refuse_amendments()
    amend_again_and_again()
    amend_until_the_deadline()
    amend_in_a_full_queue()

    amend_a_sent_command()
    pause_in_a_reply()
  })
}
