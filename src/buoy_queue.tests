fn Queue.ids(self) -> List<CommandId> { @pending.map(waiting => waiting.id) }

test "a replacement takes the old command out, and joins the back of the queue" {
  var queue = Queue.new()
  expect queue.add("depth", "500") == 1
  expect queue.add("rate", "10") == 2
  expect queue.add("depth", "900") == 3
  expect queue.ids() == [2, 3]
}

test "a full queue refuses a new setting, and still takes a replacement" {
  var queue = Queue.new()
  for n in 0..1000 { _ = queue.add("s{n}", "") }
  expect queue.add("depth", "500") fails :too_many_settings
  expect queue.add("s0", "again") == 1001
}

test "ids don't wrap around" {
  var queue = Queue { last_queued: 4_294_967_294 }
  expect queue.add("depth", "500") == 4_294_967_295
  expect queue.add("depth", "900") fails :out_of_ids
  expect queue.ids() == [4_294_967_295]
}

test "a command is sent until it's acknowledged, and never after" {
  var queue = Queue.new()
  _ = queue.add("depth", "500")
  _ = queue.add("rate", "10")
  expect queue.pull(0)?.id == 1
  expect queue.pull(0)?.id == 1
  expect queue.pull(1)?.id == 2
  expect queue.pull(0)?.id == 2
  expect queue.pull(2) is none
  expect queue.pull(0) is none
}

test "acknowledging a superseded command leaves its replacement pending" {
  var queue = Queue.new()
  _ = queue.add("depth", "500")
  expect queue.pull(0)?.id == 1
  _ = queue.add("depth", "900")
  expect queue.pull(1) == Command { id: 2, setting: "depth", value: "900" }
}

test "a command that was never sent can't be acknowledged" {
  var queue = Queue.new()
  _ = queue.add("depth", "500")
  expect queue.pull(1) fails :unknown_id
  expect queue.ids() == [1]
}

test "resuming keeps the commands that the buoy can't have applied" {
  var queue = Queue.new()
  for setting in ["depth", "rate", "mission"] { _ = queue.add(setting, "") }
  expect queue.resume_after(2).map(dropped => dropped.id) == [1, 2]
  expect queue.pull(2)?.id == 3
  expect queue.add("depth", "") == 4
}

// With so few settings and ids, random steps often meet.
type Topic = depth | rate | mission
type SmallId = u32 where it <= 12
type Step = add(Topic) | pull(SmallId) | acknowledge_last

// The spec's rules, on a history from which nothing is ever removed.
type Model { queued: List<Topic> = [], sent: List<Int> = [0], reported: List<Int> = [] }

fn Model.next_id(self) -> Int? {
  for index, topic in @queued {
    is_superseded = @queued[index + 1..].has(topic)
    is_acknowledged = @reported.any(id => id >= index + 1)
    if not is_superseded and not is_acknowledged { return index + 1 }
  }

  none
}

fn pull_from_both(edit queue: Queue, edit model: Model, applied: CommandId) {
  if model.sent.all(id => id < applied) {
    expect queue.pull(applied) fails :unknown_id
    return
  }

  model.reported.push(applied)
  expected = model.next_id()
  expect queue.pull(applied).map(next => Int(next.id)) == expected
  if expected is some(id) { model.sent.push(id) }
}

test "a queue agrees with a plain history" (steps: List<Step>) {
  var queue = Queue.new(), model = Model {}
  for step in steps {
    match step {
      :add(topic) => {
        model.queued.push(topic)
        expect queue.add(topic.name, "") == model.queued.size
      }
      :pull(applied) => pull_from_both(edit queue, edit model, applied)
      :acknowledge_last => {
        applied = u32(model.sent[model.sent.size - 1])
        pull_from_both(edit queue, edit model, applied)
      }
    }
  }
}
