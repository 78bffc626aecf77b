// Scenes in which buoys surface and talk to the real main.
import runtime
import server/scenarios {
  checkpoint, close, count_writes_containing, power_loss, send_sigterm, set_disk_fault, start, wait,
  write_bytes, write_file,
}
import ./command { Command }
import ./harness {
  acknowledge, ask, hello, redial, stop_in_each_way, surface, token_of, transmit, with_server,
}

with scenarios

test "a buoy pulls its own pending commands in order, and is then told that it's done" {
  with_server(() => {
    for request in ["argo depth 500", "argo rate 10", "nemo rate 60", "argo depth 900"] {
      expect ask("queue {request}").starts_with("ok")
    }

    expect surface("link", "argo", 0) == "2 rate 10"
    expect ask("list argo")
      == "ok 2 pending, last acknowledged 0\n2 sent rate 10\n3 waiting depth 900"
    expect acknowledge("link", 2) == "3 depth 900"
    expect acknowledge("link", 3) == "done, closed"
    expect ask("list argo") == "ok 0 pending, last acknowledged 3"
    expect surface("link", "nemo", 0) == "1 rate 60"
  })
}

test "an acknowledged command isn't sent again for a stale id, even after a restart" {
  with_server(() => {
    expect ask("queue argo depth 500") == "ok 1"
    expect ask("queue argo rate 10") == "ok 2"
    expect surface("link", "argo", 0) == "1 depth 500"
    expect acknowledge("link", 1) == "2 rate 10"
    expect surface("link", "argo", 0) == "2 rate 10"

    stop_in_each_way()
    start([])
    wait(24h, jumps: 2)
    expect surface("link", "argo", 0) == "2 rate 10"
    expect surface("link", "argo", 2) == "done, closed"
    expect surface("link", "argo", 1) == "done, closed"
  })
}

test "a replayed acknowledgement gets no second copy of a command" {
  with_server(() => {
    expect ask("queue argo depth 500") == "ok 1"
    expect ask("queue argo rate 10") == "ok 2"
    expect surface("link", "argo", 0) == "1 depth 500"
    expect acknowledge("link", 1) == "2 rate 10"
    expect acknowledge("link", 1) == ""
    expect acknowledge("link", 2) == "done, closed"
  })
}

test "a command that's replaced during a surfacing is skipped, or followed by its replacement" {
  with_server(() => {
    expect ask("queue argo depth 500") == "ok 1"
    expect ask("queue argo rate 10") == "ok 2"
    expect surface("link", "argo", 0) == "1 depth 500"
    expect ask("queue argo rate 20") == "ok 3"
    expect ask("queue argo depth 900") == "ok 4"
    expect acknowledge("link", 1) == "3 rate 20"
    expect acknowledge("link", 3) == "4 depth 900"
  })
}

test "a frame that's cut short changes no queue" {
  with_server(() => {
    expect ask("queue argo depth 500") == "ok 1"
    expect surface("link", "argo", 0) == "1 depth 500"
    listing = ask("list argo")

    greeting = hello("argo", 1)
    for cut in 1..greeting.size {
      redial("link")
      expect transmit("link", greeting[..cut]) == ""
    }

    acknowledgement = frame.encode(:acknowledge(1))
    for cut in 1..acknowledgement.size {
      expect surface("link", "argo", 0) == "1 depth 500"
      expect transmit("link", acknowledgement[..cut]) == ""
    }

    close("link")
    expect ask("list argo") == listing
  })
}

test "a frame may arrive a byte at a time" {
  with_server(() => {
    expect ask("queue argo depth 500") == "ok 1"
    redial("link")
    heard = hello("argo", 0).map(byte => transmit("link", [byte]))
    expect heard.join("") == "1 depth 500"
  })
}

test "a wrong token, a wrong frame or an id that was never sent is refused, and changes nothing" {
  with_server(() => {
    expect ask("queue argo depth 500") == "ok 1"
    since = checkpoint()
    for (bytes, reason) in [
      (hello("stranger", 0), "bad_token"),
      (hello("ann", 0), "bad_token"),
      (hello("argo", 1), "unknown_id"),
      (frame.encode(:acknowledge(1)), "bad_frame"),
      (concat([hello("argo", 0)[..9], hello("argo", 0)]), "bad_frame"),
      (concat(["POST / HTTP/1.1\r\nHost: buoys\r\n\r\n", hello("argo", 0)]), "bad_frame"),
    ] {
      redial("link")
      expect transmit("link", bytes) == "refused {reason}, closed"
    }

    expect since.was_logged("which it was never sent")
    expect ask("list argo") == "ok 1 pending, last acknowledged 0\n1 waiting depth 500"
  })
}

test "an acknowledgement that can't be saved isn't answered as if it had been" {
  with_server(() => {
    expect ask("queue argo depth 500") == "ok 1"
    expect surface("link", "argo", 0) == "1 depth 500"
    set_disk_fault(:full)
    reply = write_bytes("link", frame.encode(:acknowledge(1)), 20s)
    expect reply.bytes() == frame.encode(:refused(:try_later))

    set_disk_fault(:ok)
    wait(10s)
    expect surface("link", "argo", 1) == "done, closed"
  })
}

test "a silent buoy is disconnected after two minutes, and its command stays pending" {
  with_server(() => {
    expect ask("queue argo depth 500") == "ok 1"
    expect surface("link", "argo", 0) == "1 depth 500"
    wait(110s)
    expect transmit("link", []) == ""
    wait(10s)
    expect transmit("link", []) == "closed"
    expect surface("link", "argo", 0) == "1 depth 500"
  })
}

test "a shutdown tells a surfaced buoy to try later, and doesn't wait for it" {
  with_server(() => {
    expect ask("queue argo depth 500") == "ok 1"
    expect surface("link", "argo", 0) == "1 depth 500"
    since = checkpoint()
    send_sigterm()
    expect since.exit_codes() == [0] and checkpoint().at - since.at < 1000
    expect transmit("link", []) == "refused try_later, closed"
  })
}

test "a buoy that's ahead of the server is served again once an operator resumes it" {
  with_server(() => {
    expect ask("queue argo depth 500") == "ok 1"
    expect surface("link", "argo", 57) == "refused unknown_id, closed"
    expect ask("resume argo 57") == "ok 1 dropped\n1 dropped depth 500"
    expect ask("resume argo 57") == "error not_ahead"
    expect ask("queue argo depth 500") == "ok 58"

    power_loss()
    start([])
    expect surface("link", "argo", 57) == "58 depth 500"
  })
}

test "a surfaced buoy skips what a resume drops, and its late acknowledgements still fit" {
  with_server(() => {
    for n in 1..=4 { expect ask("queue argo s{n} {n}") == "ok {n}" }

    expect surface("link", "argo", 0) == "1 s1 1"
    expect ask("resume argo 1") == "error not_ahead"
    expect ask("resume argo 2") == "ok 2 dropped\n1 dropped s1 1\n2 dropped s2 2"
    expect ask("list argo") == "ok 2 pending, last acknowledged 2\n3 waiting s3 3\n4 waiting s4 4"
    expect acknowledge("link", 1) == "3 s3 3"

    expect ask("resume argo 9") == "ok 2 dropped\n3 dropped s3 3\n4 dropped s4 4"
    expect ask("queue argo s4 again") == "ok 10"
    expect acknowledge("link", 3) == "10 s4 again"
    expect acknowledge("link", 10) == "done, closed"
  })
}

test "a buoy that's taken out of its tokens file is shut out at the next start, and keeps its queue" {
  with_server(() => {
    expect ask("queue argo depth 500") == "ok 1"
    expect ask("queue argo rate 10") == "ok 2"
    write_file("buoys.txt", "nemo 0 {token_of("nemo")}\n")
    expect surface("link", "argo", 0) == "1 depth 500"
    expect acknowledge("link", 1) == "2 rate 10"

    stop_in_each_way()
    start([])
    expect surface("link", "argo", 2) == "refused bad_token, closed"
    for request in ["queue argo rate 20", "list argo", "resume argo 57"] {
      expect ask(request) == "error unknown_buoy"
    }

    // This start follows a snapshot that was taken without the buoy, which now has a new token.
    expect ask("queue nemo depth 100") == "ok 1"
    write_file("buoys.txt", "argo 0 {token_of("new")}\n")
    start([])
    expect surface("link", "argo", 2) == "refused bad_token, closed"
    expect surface("link", "new", 0) == "2 rate 10"
    expect ask("queue argo depth 900") == "ok 3"
  })
}

test "no token is logged, saved or sent back, whether it's accepted or refused" {
  with_server(() => {
    since = checkpoint()
    expect ask("queue argo depth 500") == "ok 1"
    expect surface("link", "argo", 0) == "1 depth 500"
    expect surface("link", "argo", 57) == "refused unknown_id, closed"
    expect surface("link", "ann", 0) == "refused bad_token, closed"
    expect write_bytes("stranger", "login {token_of("argo")}\n", 1s).bytes() == "error bad_token\n"
    expect ask("login {token_of("ann")}") == "error bad_request"
    send_sigterm()

    for token in ["argo", "ann"].map(name => token_of(name)) {
      expect since.places_reached(token).is_empty() and count_writes_containing(token) == 0
    }
  })
}

test "a buoy that has signed in can only acknowledge, and only what it was sent" {
  with_server(() => {
    expect ask("queue argo depth 500") == "ok 1"
    expect ask("queue argo rate 10") == "ok 2"
    expect ask("queue nemo depth 100") == "ok 1"
    for (bytes, reason) in [
      (hello("nemo", 0), "bad_frame"),
      (frame.encode(:command(Command { id: 1, setting: "depth", value: "0" })), "bad_frame"),
      (concat([frame.encode(:acknowledge(1))[..8], frame.encode(:acknowledge(1))]), "bad_frame"),
      (frame.encode(:acknowledge(2)), "unknown_id"),
    ] {
      expect surface("link", "argo", 0) == "1 depth 500"
      expect transmit("link", bytes) == "refused {reason}, closed"
    }

    expect ask("list argo")
      == "ok 2 pending, last acknowledged 0\n1 sent depth 500\n2 waiting rate 10"
    expect ask("list nemo") == "ok 1 pending, last acknowledged 0\n1 waiting depth 100"
  })
}

// The shortage is only simulated here. test/short_memory.stet fills the built server's memory.
test "when memory is short, nothing can be queued and buoys are still served" {
  with_server(() => {
    expect ask("queue argo depth 500") == "ok 1"
    expect ask("queue argo rate 10") == "ok 2"

    runtime.simulate_memory_shortage(true)
    expect ask("queue argo depth 900") == "error try_later"
    expect ask("queue nemo depth 100") == "error try_later"
    expect surface("link", "argo", 0) == "1 depth 500"
    expect acknowledge("link", 1) == "2 rate 10"
    expect ask("list argo") == "ok 1 pending, last acknowledged 1\n2 sent rate 10"
    expect acknowledge("link", 2) == "done, closed"
    expect ask("resume argo 57") == "ok 0 dropped"
    expect surface("link", "argo", 57) == "done, closed"

    // The server keeps nothing for nemo yet, and has no room to begin.
    expect ask("resume nemo 57") == "error try_later"
    expect surface("link", "nemo", 0) == "refused try_later, closed"

    runtime.simulate_memory_shortage(false)
    expect ask("queue argo depth 900") == "ok 58"
    expect ask("history nemo") == "ok 0 ended, last heard unknown"
    expect ask("resume nemo 57") == "ok 0 dropped"
    expect surface("link", "nemo", 57) == "done, closed"
  })
}

// This id's last three bytes and the token's first letter make up the number that marks STUN.
test "a buoy is served even if its hello looks like the start of another protocol" {
  with_server(() => {
    send_sigterm()
    write_file("buoys.txt", "argo 0 {token_of("Bravo")}\n")
    start([])
    for id in [1_000_000, 2_000_000, 2_167_459] { expect ask("resume argo {id}") == "ok 0 dropped" }

    expect ask("queue argo depth 500") == "ok 2167460"
    expect surface("link", "Bravo", 2_167_459) == "2167460 depth 500"
    expect ask("queue argo rate 10") == "ok 2167461"
    expect surface("link", "Bravo", 2_167_460) == "2167461 rate 10"
  })
}
