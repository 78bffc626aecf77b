fn Queue.ids(self) -> List<CommandId> { @pending.map(waiting => waiting.id) }

test "a replacement takes the old command out, and joins the back of the queue" {
  var queue = Queue.new()
  expect queue.add("depth", "500") == 1
  expect queue.add("rate", "10") == 2
  expect queue.add("depth", "900") == 3
  expect queue.ids() == [2, 3]
}

test "a full queue refuses a new setting, and still takes a replacement" {
  var queue = Queue.new()
  for n in 0..1000 { _ = queue.add("s{n}", "") }
  expect queue.add("depth", "500") fails :too_many_settings
  expect queue.add("s0", "again") == 1001
}

test "ids don't wrap around" {
  var queue = Queue { last_queued: 4_294_967_294 }
  expect queue.add("depth", "500") == 4_294_967_295
  expect queue.add("depth", "900") fails :out_of_ids
  expect queue.ids() == [4_294_967_295]
}

test "a command is sent until it's acknowledged, and never after" {
  var queue = Queue.new()
  _ = queue.add("depth", "500")
  _ = queue.add("rate", "10")
  expect queue.pull(0)?.id == 1
  expect queue.pull(0)?.id == 1
  expect queue.pull(1)?.id == 2
  expect queue.pull(0)?.id == 2
  expect queue.pull(2) is none
  expect queue.pull(0) is none
}

test "acknowledging a superseded command leaves its replacement pending" {
  var queue = Queue.new()
  _ = queue.add("depth", "500")
  expect queue.pull(0)?.id == 1
  _ = queue.add("depth", "900")
  expect queue.pull(1) == Pending { id: 2, setting: "depth", value: "900" }
}

test "a command that was never sent can't be acknowledged" {
  var queue = Queue.new()
  _ = queue.add("depth", "500")
  expect queue.pull(1) fails :unknown_id
  expect queue.ids() == [1]
}

test "resuming keeps the commands that the buoy can't have applied" {
  var queue = Queue.new()
  for setting in ["depth", "rate", "mission"] { _ = queue.add(setting, "") }
  expect queue.resume_after(2).map(dropped => dropped.id) == [1, 2]
  expect queue.pull(2)?.id == 3
  expect queue.add("depth", "") == 4
}

test "resuming far ahead drops everything, and skips only the ids that the buoy has used" {
  var queue = Queue { last_queued: 4_294_000_000 }
  _ = queue.add("depth", "500")
  expect queue.resume_after(4_294_967_294).map(dropped => dropped.id) == [4_294_000_001]
  expect queue.ids().is_empty()
  expect queue.add("depth", "900") == 4_294_967_295
  expect queue.pull(4_294_967_294)?.id == 4_294_967_295
}

test "an amended command keeps its id, its setting, its deadline and its place" {
  var queue = Queue.new()
  deadline = Moment.from_seconds(9)
  _ = queue.add("depth", "9000", deadline)
  _ = queue.add("mission", "reload")
  queue.amend(1, "900")
  expect queue.pull(0) == Pending { id: 1, setting: "depth", value: "900", deadline }
  expect queue.pull(1) == Pending { id: 2, setting: "mission", value: "reload" }
}

test "a sent command can only be amended to the value that it has" {
  var queue = Queue.new()
  _ = queue.add("depth", "9000")
  _ = queue.pull(0)
  expect queue.amend(1, "900") fails :cannot_amend
  queue.amend(1, "9000")
  expect queue.pull(0)?.value == "9000"
}

test "amending needs no id and no room" {
  var queue = Queue { last_queued: 4_294_966_295 }
  for n in 0..1000 { _ = queue.add("s{n}", "") }
  queue.amend(4_294_967_295, "900")
  expect queue.pending.last()?.value == "900"
}

// With so few settings and ids, random steps often meet.
type Topic = depth | rate | mission
type SmallId = u32 where it <= 12

type Step =
  | add(Topic)
  | pull(SmallId)
  | acknowledge_last
  | resume(SmallId)
  | jump(SmallId)
  | withdraw(SmallId)
  | amend(SmallId, value: SmallId)

// The spec's rules, on a history from which nothing is ever removed. `reported` has the ids that
// the buoy is known to have applied, by its own word or an operator's.
type Model {
  queued: List<Pending> = [],
  sent: List<CommandId> = [],
  reported: List<CommandId> = [],
  withdrawn: List<CommandId> = [],
}

fn highest(ids: [CommandId]) -> CommandId { ids.max() else 0 }

fn Model.unused_id(self) -> CommandId { highest(@queued.map(each => each.id) + @reported) + 1 }

fn Model.could_have_applied(self, id: CommandId) -> Bool { id <= highest(@sent + @reported) }

fn Model.pending(self) -> List<Pending> {
  @queued.filter(each => {
    is_superseded = @queued.any(other => other.setting == each.setting and other.id > each.id)
    not is_superseded and each.id > highest(@reported) and not @withdrawn.has(each.id)
  })
}

fn add_to_both(edit queue: Queue, edit model: Model, topic: Topic) {
  added = Pending { id: model.unused_id(), setting: topic.name, value: "{model.queued.size}" }
  model.queued.push(added)
  expect queue.add(added.setting, added.value) == added.id
}

fn pull_from_both(edit queue: Queue, edit model: Model, applied: CommandId) {
  if not model.could_have_applied(applied) {
    expect queue.pull(applied) fails :unknown_id
    return
  }

  model.reported.push(applied)
  expected = model.pending().first()
  expect queue.pull(applied) == expected
  if expected is some(next) { model.sent.push(next.id) }
}

fn resume_both(edit queue: Queue, edit model: Model, applied: CommandId) {
  if model.could_have_applied(applied) {
    expect queue.resume_after(applied) fails :not_ahead
    return
  }

  if applied >= model.unused_id() + 1_000_000 {
    expect queue.resume_after(applied) fails :too_far
    return
  }

  was_pending = model.pending()
  model.reported.push(applied)
  expect queue.resume_after(applied) == was_pending.filter(each => not model.pending().has(each))
}

fn withdraw_from_both(edit queue: Queue, edit model: Model, id: CommandId) {
  if not model.pending().any(each => each.id == id) {
    expect queue.withdraw(id) fails :not_pending
    return
  }

  model.withdrawn.push(id)
  expect queue.withdraw(id) == model.sent.has(id)
}

fn amend_both(edit queue: Queue, edit model: Model, id: CommandId, value: Value) {
  is_pending = model.pending().any(each => each.id == id)
  is_new_value = model.queued.any(each => each.id == id and each.value != value)
  if not is_pending or (model.sent.has(id) and is_new_value) {
    expect queue.amend(id, value) fails :cannot_amend
    return
  }

  for edit each in model.queued {
    if each.id == id { each.value = value }
  }

  queue.amend(id, value)
}

test "a queue agrees with a plain history" (steps: List<Step>) {
  var queue = Queue.new(), model = Model {}
  for step in steps {
    match step {
      :add(topic) => add_to_both(edit queue, edit model, topic)
      :pull(applied) => pull_from_both(edit queue, edit model, applied)
      :acknowledge_last => pull_from_both(edit queue, edit model, highest(model.sent))
      :resume(applied) => resume_both(edit queue, edit model, applied)
      // This lands on either side of the limit.
      :jump(extra) => resume_both(edit queue, edit model, model.unused_id() + 999_994 + extra)
      :withdraw(id) => withdraw_from_both(edit queue, edit model, id)
      :amend(id, value) => amend_both(edit queue, edit model, id, "{value}")
    }

    expect queue.pending == model.pending()
    expect queue.last_acknowledged == highest(model.reported)
  }
}
