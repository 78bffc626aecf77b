// A scripted buoy on a bad link pulls its commands from the real main, while an operator replaces,
// drops, withdraws or amends them.
import fake_net
import tasks
import test_peers { Client, PeerEvent, Step, with_peers }
import server/scenarios { set_disk_fault }
import ./command { Command, CommandId }
import ./frame
import ./harness {
  acknowledge, ask, buoys_port, hello, surface, take_frames, timed_ask, untimed_history,
  with_server,
}

with scenarios

// What the buoy does after it has applied a command.
type Move = acknowledge | drop_mid_frame | replay_old_acknowledgements | dive_early

type Buoy {
  moves: List<Move>,
  announces_stale_id: Bool,
  dials_left: Size = 6,
  applied: List<Command> = [],
  reported: CommandId = 0,   // The highest id that it has reported on this connection.
  confirmed: CommandId = 0,  // The highest id that it has reported and had an answer to.
  is_done: Bool = false,
}

fn Buoy.last_applied(self) -> CommandId { @applied.last()?.id else 0 }

fn Buoy.react(edit self, event: PeerEvent, edit input: List<u8>) -> List<Step> {
  match event.kind {
    :opened => {
      input.clear()
      @reported = if @announces_stale_id { 0 } else { @last_applied() }
      [Step { action: :send(hello("argo", @reported)) }]
    }
    :bytes => {
      var steps = List<Step>()
      for heard in take_frames(edit input) {
        if heard is :command(next) { steps += @obey(next) }
        if heard is :done { @is_done = true }
        if heard is :refused(reason) { expect reason is :try_later }
      }

      steps
    }
    :ended | :reset | :refused => if @is_done { [Step { action: :close }] } else { @redial(2000) }
    :timer => []
  }
}

fn Buoy.obey(edit self, next: Command) -> List<Step> {
  @confirmed = max(@confirmed, @reported)
  expect next.id > @confirmed  // Nothing that it has acknowledged comes again.
  if next.id > @last_applied() { @applied.push(next) } else { expect @applied.has(next) }

  acknowledgement = frame.encode(:acknowledge(next.id))
  move: Move = if @moves.is_empty() { :acknowledge } else { @moves.remove(0) }
  match move {
    :acknowledge => {
      @reported = next.id
      [Step { action: :send(acknowledgement) }]
    }
    :replay_old_acknowledgements => {
      @reported = next.id
      @applied.map(each => Step { action: :send(frame.encode(:acknowledge(each.id))) })
    }
    :drop_mid_frame => {
      cut: List<Step> = [Step { action: :send(acknowledgement[..6]) }]
      cut + @redial(10)
    }
    :dive_early => @redial(3000)
  }
}

fn Buoy.redial(edit self, after_ms: Int) -> List<Step> {
  if @dials_left == 0 { return [Step { action: :close }] }
  @dials_left -= 1
  [Step { action: :close }, Step { after_ms, action: :dial(buoys_port) }]
}

// Goes through what the server has written to all its sockets, in order. A depth command is
// replaced once a later one has been sent to the buoy, or confirmed to the operator. A command is
// withdrawn or dropped once the operator has been told so. These scenes only ever withdraw one for
// the depth.
fn nothing_replaced_withdrawn_or_dropped_was_sent() -> Bool {
  var newest = 0, is_depth_withdrawn = false, dropped = Set<Int>(), unread = Map<Int, List<u8>>()
  for event in Network.recorded_events() {
    :sent(bytes) = event.kind else continue
    if event.side is :client { continue }

    edit written = unread.get_or_insert(event.connection, [])
    written.extend(bytes)
    if event.port == buoys_port {
      for sent in take_frames(edit written) {
        :command(next) = sent else continue
        if dropped.has(next.id) { return false }
        if next.setting == "depth" {
          if next.id < newest or is_depth_withdrawn { return false }
          newest = next.id
        }
      }
    } else {
      while test_peers.read_line(edit written) is some(line) {
        if line.strip_prefix("ok ")?.to_int() is some(id) { newest = max(newest, id) }
        if line.cut_bytes(" dropped ").0.to_int() is some(id) { dropped.add(id) }
        if line.trim() == "ok sent" or line.trim() == "ok unsent" { is_depth_withdrawn = true }
      }
    }
  }

  true
}

// Plays a buoy's script while the operator makes a request, and returns the operator's reply.
fn play_beside(
  request: Str,
  ask_after: Duration,
  steps: List<Step>,
  react: fn(PeerEvent, edit List<u8>) -> List<Step>,
) -> Text {
  outcome = always(nothing_replaced_withdrawn_or_dropped_was_sent, () => {
    with_peers(2m, [], [Client { name: "argo", steps }], react, () => {
      _ = tasks.sleep(ask_after)
      reply = ask(request)
      _ = tasks.sleep(8s)
      reply
    })
  })

  expect not outcome.traffic.is_empty()
  outcome.result else panic("the operator didn't finish")
}

fn queue_first_commands() {
  expect ask("queue argo rate 10") == "ok 1"
  expect ask("queue argo depth 500") == "ok 2"
  expect ask("queue argo mission reload") == "ok 3"
}

fn Buoy.surface_beside(edit self, request: Str, ask_after: Duration) -> Text {
  steps: List<Step> = [Step { after_ms: 100, action: :dial(buoys_port) }]
  play_beside(request, ask_after, steps, (event, input) => @react(event, edit input))
}

fn Buoy.surface_beside_replacement(edit self, replace_after: Duration) -> Text {
  @surface_beside("queue argo depth 900", replace_after)
}

// Has the buoy surface once more on a good link, and checks that it ends up with every setting.
fn Buoy.check_nothing_was_lost(edit self, operator_reply: Str) {
  @moves = []
  @is_done = false
  client = Client { name: "argo", steps: [Step { action: :dial(buoys_port) }] }
  _ = with_peers(
    1m,
    [],
    [client],
    (event, input) => @react(event, edit input),
    () => tasks.sleep(5s),
  )
  expect @is_done

  settings = Map.of(@applied, command => (Text(command.setting), Text(command.value)))
  expect settings.get("rate") == "10" and settings.get("mission") == "reload"
  expect settings.get("depth") == "900"
    or (settings.get("depth") == "500" and operator_reply != "ok 4")
  expect ask("list argo") == "ok 0 pending, last acknowledged {@last_applied()}"
}

test "whatever fails, a buoy on a bad link gets each command, and never a superseded one" {
  set_time_limit(120s)
  with_server(() => {
    queue_first_commands()
    var buoy = Buoy {
      moves: [:drop_mid_frame, :acknowledge, :dive_early, :replay_old_acknowledgements],
      announces_stale_id: true,
    }

    reply = simulate(() => buoy.surface_beside_replacement(50ms))
    buoy.check_nothing_was_lost(reply)
  })
}

test "however a buoy behaves, it gets each command, and never a superseded one" (
  moves: [Move; 5],
  announces_stale_id: Bool,
  delay: u8,
) {
  set_time_limit(120s)
  with_server(() => {
    queue_first_commands()
    var buoy = Buoy { moves: copy moves[..], announces_stale_id }
    expect buoy.surface_beside_replacement(10ms * Int(delay)) == "ok 4"
    buoy.check_nothing_was_lost("ok 4")
  })
}

test "a replacement that arrives while a pull waits for the disk isn't overtaken" {
  set_time_limit(120s)
  with_server(() => {
    queue_first_commands()
    set_disk_fault(:slow(200ms))
    var buoy = Buoy { moves: [], announces_stale_id: false }
    replace_after = each(50ms, 200ms, 350ms)
    expect simulate(only: [], () => buoy.surface_beside_replacement(replace_after)) == "ok 4"
    buoy.check_nothing_was_lost("ok 4")
  })
}

test "a command that's dropped while a pull waits for the disk isn't sent afterward" {
  set_time_limit(120s)
  with_server(() => {
    queue_first_commands()
    expect ask("queue argo ballast 2") == "ok 4"
    set_disk_fault(:slow(200ms))
    var buoy = Buoy { moves: [], announces_stale_id: false }
    resume_after = each(0ms, 50ms, 200ms)
    reply = simulate(only: [], () => buoy.surface_beside("resume argo 3", resume_after))

    // Each command was applied or reported as dropped. One that was on the link may be both.
    applied = buoy.applied.map(command => Int(command.id))
    dropped = reply.lines()[1..].filter_map(line => line.cut(' ').0.to_int())
    expect buoy.is_done and applied.last() == 4 and dropped.last() == 3
    expect Set.of(applied + dropped) == Set.of([1, 2, 3, 4])
    expect ask("list argo") == "ok 0 pending, last acknowledged 4"
  })
}

test "a command that's withdrawn while a pull waits for the disk isn't sent afterward" {
  set_time_limit(120s)
  with_server(() => {
    queue_first_commands()
    set_disk_fault(:slow(200ms))
    var buoy = Buoy { moves: [], announces_stale_id: false }
    withdraw_after = each(50ms, 200ms, 350ms)
    reply = simulate(only: [], () => buoy.surface_beside("withdraw argo 2", withdraw_after))

    // It's `not_pending` if the buoy's acknowledgement came first.
    applied = buoy.applied.map(command => command.id)
    if reply == "ok unsent" {
      expect applied == [1, 3]
    } else {
      expect applied == [1, 2, 3] and (reply == "ok sent" or reply == "error not_pending")
    }
  })
}

// Has the buoy dive before it acknowledges the depth, so that it's sent that command twice and can
// compare them. Returns the operator's reply, and the depth that the buoy applied.
fn surface_beside_amendment(amend_after: Duration) -> (Text, Text) {
  var buoy = Buoy { moves: [:acknowledge, :dive_early], announces_stale_id: true }
  reply = buoy.surface_beside("amend argo 2 900", amend_after)
  expect buoy.is_done and buoy.applied.map(command => command.id) == [1, 2, 3]

  depth = buoy.applied[1].value
  expect untimed_history("argo")[2] == "2 T done acknowledged depth {depth}"
  (reply, depth)
}

test "an amendment that races a pull on a slow disk is confirmed just if the buoy gets its value" {
  set_time_limit(120s)
  with_server(() => {
    queue_first_commands()
    set_disk_fault(:slow(200ms))

    // The buoy dials after 100 ms, which is how long the operator takes to sign in.
    (amend_after, expected) = each(
      (100ms, ("ok", "900")),                  // while the pull before its own is being saved
      (300ms, ("error cannot_amend", "500")),  // while its own is
      (2s, ("error cannot_amend", "500")),     // while the buoy is under water with it
    )

    expect surface_beside_amendment(amend_after) == expected
  })
}

test "in any order, an amendment is confirmed just if the buoy gets its value" {
  set_time_limit(120s)
  with_server(() => {
    queue_first_commands()
    outcome = simulate(only: [], () => surface_beside_amendment(0ms))
    expect outcome == ("ok", "900") or outcome == ("error cannot_amend", "500")
  })
}

// The simulated socket holds 64 KB, so a write stalls in the middle of command 16.
fn queue_more_than_a_socket_holds() {
  for n in 1..=15 {
    expect ask("queue argo filler{n} {"x".repeat(4096)}") == "ok {n}"
  }

  expect ask("queue argo depth {"5".repeat(4096)}") == "ok 16"
}

// A buoy that acknowledges the first 15 commands, and reads nothing until the time has passed.
fn deaf_for(ms: Int) -> List<Step> {
  var steps: List<Step> = [
    Step { action: :dial(buoys_port) },
    Step { action: :limit_reads(0, 100) },
    Step { action: :send(hello("argo", 0)) },
  ]
  for id in 1..=15 {
    steps.push(Step { action: :send(frame.encode(:acknowledge(u32(id)))) })
  }

  steps.push(Step { after_ms: ms, action: :limit_reads(1 << 20, 100) })
  steps
}

test "a command that's stuck in a write isn't sent after its replacement was queued" {
  with_server(() => {
    queue_more_than_a_socket_holds()

    // The operator waits until the buoy reads again, or until the server gives up on it.
    steps = deaf_for(each(3000, 9000))
    expect play_beside("queue argo depth 900", 1s, steps, (_, _) => []) == "ok 17"
    expect surface("link", "argo", 15) == "17 depth 900"
  })
}

test "a command that's stuck in a write isn't sent after a resume has dropped it" {
  with_server(() => {
    queue_more_than_a_socket_holds()
    reply = play_beside("resume argo 57", 1s, deaf_for(each(3000, 9000)), (_, _) => [])
    expect reply == "ok 1 dropped\n16 dropped depth {"5".repeat(4096)}"
    expect surface("link", "argo", 15) == "done, closed"
  })
}

test "a command that's stuck in a write isn't sent after it was withdrawn" {
  with_server(() => {
    queue_more_than_a_socket_holds()
    reply = play_beside("withdraw argo 16", 1s, deaf_for(each(3000, 9000)), (_, _) => [])
    expect reply == "ok sent"
    expect surface("link", "argo", 15) == "done, closed"
  })
}

test "a command that's stuck in a write can't be amended" {
  with_server(() => {
    queue_more_than_a_socket_holds()
    reply = play_beside("amend argo 16 900", 1s, deaf_for(each(3000, 9000)), (_, _) => [])
    expect reply == "error cannot_amend"
    expect surface("link", "argo", 15) == "16 depth {"5".repeat(4096)}"
  })
}

test "closing a connection that's stuck in a write frees the turn, and loses no command" {
  with_server(() => {
    queue_more_than_a_socket_holds()
    link = Client { name: "argo", steps: deaf_for(60_000) }
    outcome = with_peers(
      2m,
      [],
      [link],
      (_, _) => [],
      () => {
        _ = tasks.sleep(1s)
        tasks.map_index(4, n => surface("new {n}", "argo", 0))
      },
    )

    expect outcome.result == List.filled(4, Text("16 depth {"5".repeat(4096)}"))
  })
}

test "a buoy's old and new connections share one queue, whichever is heard first" {
  with_server(() => {
    queue_first_commands()
    expect surface("old", "argo", 0) == "1 rate 10"
    (on_old, on_new) = simulate(only: [], () => {
      tasks.all(() => acknowledge("old", 1), () => surface("new", "argo", 0))
    })

    expect on_old == "2 depth 500"
    expect on_new == "1 rate 10" or on_new == "2 depth 500"
    expect acknowledge("new", 2) == "3 mission reload"
    expect acknowledge("old", 1) == "3 mission reload"
  })
}

test "a stuck write holds up changes to its own queue for 5 seconds, and no other queue" {
  with_server(() => {
    queue_more_than_a_socket_holds()
    link = Client { name: "argo", steps: deaf_for(60_000) }
    outcome = with_peers(
      2m,
      [],
      [link],
      (_, _) => [],
      () => {
        _ = tasks.sleep(1s)
        tasks.all(
          () => timed_ask("queue argo depth 900", "ann"),
          () => timed_ask("queue nemo depth 100", "bob"),
        )
      },
    )

    expect outcome.result == (("ok 17", 4), ("ok 1", 0))
  })
}
