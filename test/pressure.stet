// Puts the built server's memory under drawn mixes of load. Whatever the mix, each call has to get
// its whole answer or try_later, a buoy has to be served, and an operator has to be able to
// withdraw.
import io
import random { Rng }
import tasks
import ./driver {
  Operator, begin, begin_a_frame, begin_a_line, check, fill, introduce, is_put_off, kill, pull_all,
  receive, save_tokens, say_hello, start_under, stop, try_to_sign_in,
}
import ./scenes { check_still_serving, queue_one_each }

const step_count = 24
const max_unread = 12
const value_sizes: [Size] = [260, 1000, 4096, 4096]

type Step = fill | pull | leave_unread | read | read_together | crowd

type Load {
  rng: Rng,
  filled: List<Text> = [],
  resumed: Set<Text> = Set(),
  unread: List<Operator> = [],
}

fn loaded_buoys() -> List<Text> { List.filled_by(4 * step_count, n => "b{n}") }

fn crowd_buoys() -> List<Text> { List.filled_by(200, n => "c{n}") }

fn Load.draw<T: Copy>(edit self, items: [T]) -> T { @rng.choice(items) else panic("it has items") }

fn Load.draw_request(edit self) -> Text {
  buoy = @draw(copy @filled)
  match @rng.below(4) {
    0 if not @resumed.has(buoy) => {
      @resumed.add(buoy)
      "resume {buoy} 2000"
    }
    1 => "history {buoy}"
    else => "list {buoy}"
  }
}

// No buoy here has a gap in its ids.
fn read_to_the_end(edit operator: Operator) {
  ids = operator.read_ids() else return
  check(ids.is_empty() or ids == List.filled_by(ids.size, n => ids[0] + n), "a line is missing")
}

fn Load.fill(edit self, count: Size, value_size: Size) {
  buoys = loaded_buoys()[@filled.size..].first_items(count).map(buoy => Text(buoy))
  _ = tasks.map(buoys, buoy => fill(buoy, value_size))
  @filled.extend(buoys)
}

// Strangers, buoys and operators all call at once. Each operator that's let in sends a batch, whose
// values are spaces, since those make the most words.
fn Load.crowd(edit self) {
  _strangers = List.filled_by(@draw([0, 200]), _ => (begin_a_frame(), begin_a_line()))
  links = crowd_buoys().first_items(@draw([50, 200])).map(buoy => say_hello(buoy))
  for link in links {
    heard = receive(link)
    check(heard is :command(_) or is_put_off(heard), "a buoy got a wrong answer")
  }

  var operators = tasks.map_index(@draw([10, 200]), _ => try_to_sign_in())
  tasks.each(edit operators, (n, signed_in) => {
    if edit signed_in is some(operator) {
      operator.send(List.filled(30, "queue c{n} depth {" ".repeat(4096)}").join("\n"))
      for _ in 0..30 {
        reply = operator.next_line()
        check(reply.starts_with("ok ") or reply == "error try_later", "a batch got {reply}")
      }
    }
  })
}

fn Load.take_step(edit self) {
  match @draw(Step.all) {
    :fill => @fill(@rng.between(1, 3), @draw(value_sizes))
    :pull => _ = pull_all(@draw(copy @filled))
    :leave_unread => {
      for _ in 0..min(4, max_unread - @unread.size) { @unread.push(begin(@draw_request())) }
    }
    :read => {
      var operator = @unread.pop() else return
      read_to_the_end(edit operator)
    }
    :read_together => {
      requests = List.filled_by(8, _ => @draw_request())
      _ = tasks.map(requests, request => {
        var operator = begin(request)
        read_to_the_end(edit operator)
      })
    }
    :crowd => {
      @crowd()
      _ = tasks.sleep(300ms)  // for the server to see that they've hung up
    }
  }
}

fn try_a_mix(seed: Int, memory_limit: Literal, full_queue_count: Size) {
  Log.line("trying mix {seed} under {memory_limit}")
  first_run = start_under(memory_limit)
  introduce(loaded_buoys())
  check(fill("x", 1).size == 1000, "there was no room")
  queue_one_each(crowd_buoys(), "500")

  var load = Load { rng: random.new(seed) }
  load.fill(full_queue_count, 4096)
  for n in 0..step_count {
    load.take_step()
    check_still_serving("x", withdrawn: u32(n + 2))
  }

  for edit operator in load.unread { read_to_the_end(edit operator) }

  kill(first_run)
  second_run = start_under(memory_limit)
  check_still_serving("x", withdrawn: 1000)
  stop(second_run)
  io.remove_tree("data")
}

fn main() {
  save_tokens(loaded_buoys() + crowd_buoys() + ["x"])
  for seed in 0..4 { try_a_mix(seed, "16M", 1) }
  try_a_mix(4, "32M", 3)
  for seed in 5..7 { try_a_mix(seed, "64M", 7) }
}
