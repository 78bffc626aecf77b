// Scenes in which a buoy opens more connections to the real main than it may keep.
import tasks
import server/scenarios { close, set_disk_fault, wait }
import ./frame
import ./harness { acknowledge, ask, hello, redial, state_after, surface, transmit, with_server }

with scenarios

test "a buoy that keeps saying hello is served each time, and keeps only its last four connections" {
  with_server(() => {
    expect ask("queue argo depth 500") == "ok 1"
    expect ask("queue nemo rate 10") == "ok 1"
    expect surface("nemo", "nemo", 0) == "1 rate 10"
    for n in 0..10 { expect surface("argo {n}", "argo", 0) == "1 depth 500" }

    for n in 0..10 {
      expect transmit("argo {n}", []) == if n < 6 { "closed" } else { "" }
    }

    expect ask("list argo") == "ok 1 pending, last acknowledged 0\n1 sent depth 500"
    expect acknowledge("nemo", 1) == "done, closed"
  })
}

type Name = argo | nemo
type Ending = hang_up | finish | bad_frame
type Place = Int where 0 <= it <= 3

type Step =
  | hello(Name)
  | hello_with_unknown_id(Name)
  | cut_hello(Name)
  | wrong_token
  | end(Name, Place, Ending)  // of one of the buoy's links, counting from the oldest

// The links that one buoy should still have open, oldest first. It always has one command pending.
type Model { name: Text, pending_id: u32 = 1, links: List<Text> = [] }

fn Model.make_room(edit self) {
  if @links.size == 4 { expect state_after(@links.remove(0)) == "closed" }
}

fn Model.say_hello(edit self, link: Str) {
  expect surface(link, @name, 0) == "{@pending_id} depth 500"
  @make_room()
  @links.push(link)
}

fn Model.end(edit self, place: Place, ending: Ending) {
  if place >= @links.size { return }

  link = @links.remove(place)
  match ending {
    :hang_up => close(link)
    :bad_frame => expect transmit(link, frame.encode(:done)) == "refused bad_frame, closed"
    :finish => {
      expect acknowledge(link, @pending_id) == "done, closed"

      // Any of its links can acknowledge the next command, once one of them has been sent it.
      @pending_id += 1
      expect ask("queue {@name} depth 500") == "ok {@pending_id}"
      expect surface("{link} again", @name, 0) == "{@pending_id} depth 500"
      @links.push("{link} again")
    }
  }
}

test "however connections come and go, only a buoy's fifth closes one, and that's its oldest" (
  steps: [Step; 12],
) {
  set_time_limit(120s)
  with_server(() => {
    var fleet = Name.all.map(buoy => Model { name: buoy.name })
    for edit buoy in fleet {
      expect ask("queue {buoy.name} depth 500") == "ok 1"
      for n in 0..4 { buoy.say_hello("{buoy.name} {n}") }
    }

    for n, step in steps {
      link = "link {n}"
      match step {
        :hello(buoy) => fleet[Int(buoy)].say_hello(link)
        :hello_with_unknown_id(buoy) => {
          expect surface(link, buoy.name, 57) == "refused unknown_id, closed"
          fleet[Int(buoy)].make_room()
        }
        :cut_hello(buoy) => {
          greeting = hello(buoy.name, 0)
          redial(link)
          expect state_after(link, greeting[..greeting.size - 1]) == "open"
        }
        :wrong_token => expect surface(link, "ann", 0) == "refused bad_token, closed"
        :end(buoy, place, ending) => fleet[Int(buoy)].end(place, ending)
      }

      for buoy in fleet {
        for kept in buoy.links { expect state_after(kept) == "open" }
      }
    }

    for buoy in fleet {
      id = buoy.pending_id
      expect ask("list {buoy.name}")
        == "ok 1 pending, last acknowledged {id - 1}\n{id} sent depth 500"
    }
  })
}

test "of many hellos at once, four stay open, and the rest get nothing but the command" {
  set_time_limit(120s)
  with_server(() => {
    expect ask("queue argo depth 500") == "ok 1"
    expect ask("queue nemo rate 10") == "ok 1"
    (argo_heard, nemo_heard) = simulate(only: [], () => {
      tasks.all(
        () => tasks.map_index(7, n => surface("argo {n}", "argo", 0)),
        () => surface("nemo", "nemo", 0),
      )
    })

    expect nemo_heard == "1 rate 10" and state_after("nemo") == "open"
    var open_count = 0
    for n, heard in argo_heard {
      if heard == "closed" or heard == "1 depth 500, closed" { continue }

      expect heard == "1 depth 500"
      if state_after("argo {n}") == "open" { open_count += 1 }
    }

    expect open_count == 4
  })
}

// Otherwise a buoy that says hello faster than the disk syncs could still fill the port.
test "a connection that's waiting for the disk or for its turn is closed without that wait" {
  with_server(() => {
    expect ask("queue argo depth 500") == "ok 1"
    set_disk_fault(:slow(2s))
    for n in 0..10 {
      redial("argo {n}")
      expect state_after("argo {n}", hello("argo", 0)) == "open"
      if n >= 4 { expect state_after("argo {n - 4}") == "closed" }
    }

    wait(15s)
    for n in 6..10 { expect transmit("argo {n}", []) == "1 depth 500" }
  })
}

test "a closed connection's further frames aren't acted on, even if they had already arrived" {
  with_server(() => {
    expect ask("queue argo depth 500") == "ok 1"
    expect ask("queue argo rate 10") == "ok 2"
    expect surface("old", "argo", 0) == "1 depth 500"
    set_disk_fault(:slow(2s))

    // The first is being saved as the connection is closed. A replayed one needs no answer.
    first: u32 = each(0, 1)
    both = concat([frame.encode(:acknowledge(first)), frame.encode(:acknowledge(first + 1))])
    expect state_after("old", both) == "open"
    for n in 0..4 {
      redial("new {n}")
      expect state_after("new {n}", hello("argo", 0)) == "open"
    }

    expect state_after("old") == "closed"
    wait(15s)
    expect ask("list argo").lines()[0] == "ok {2 - first} pending, last acknowledged {first}"
    expect transmit("new 3", []) == if first == 0 { "1 depth 500" } else { "2 rate 10" }
  })
}
