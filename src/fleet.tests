import codec

fn Fleet.rows(self) -> List<List<u8>> {
  var rows = List<List<u8>>()
  @each_row(row => rows.push(bytes.encode(row)))
  rows
}

fn restored(rows: [List<u8>]) -> Fleet {
  var fleet = new()
  for row in rows {
    fleet.restore(bytes.try_decode<Part>(row) else panic("a row can't be read"))
  }

  fleet
}

fn fleet_with(command_count: Int, value: Value) -> Fleet {
  var fleet = new()
  for buoy in ["argo", "nemo"] {
    _ = fleet.apply(Change { buoy, action: :resume_after(57), at: second(0) })
    for n in 0..command_count {
      _ = fleet.apply(Change { buoy, action: :add("s{n}", value, none) })
    }
  }

  _ = fleet.apply(Change { buoy: "argo", action: :pull(0, none) })
  fleet
}

test "a snapshot gives back the same queues, however long they are" {
  fleet = fleet_with(each(0, 1, 15, 16, 17, 32, 33, 1000), "500")
  expect restored(fleet.rows()) == fleet
}

test "a snapshot gives back the same history, whether it's longer or shorter than the queue" {
  var fleet = fleet_with(each(0, 17), "500")
  for n in 0..each(0, 16, 17, 1001) {
    _ = fleet.act_at(second(n), :add("depth", "{n}", second(9999)))
  }

  _ = fleet.act_at(second(2000), :pull(0, second(1999)))
  again = restored(fleet.rows())
  expect again.history_of("argo") == fleet.history_of("argo")
  expect again.queue_of("argo") == fleet.queue_of("argo")
}

test "a snapshot's rows are small, even if the queues aren't" {
  expect fleet_with(100, "v".repeat(4096)).rows().all(row => row.size < 70_000)
}

test "parts that are repeated, swapped or from another queue aren't joined" {
  fleet = fleet_with(4, "500")
  (argo, nemo) = (fleet.queue_of("argo"), fleet.queue_of("nemo"))
  expect buoy_queue.join(argo.part(0, 2), argo.part(2, 2)) == argo
  expect buoy_queue.join(argo.part(0, 2), argo.part(0, 2)) is none
  expect buoy_queue.join(argo.part(2, 2), argo.part(0, 2)) is none
  expect buoy_queue.join(argo.part(0, 2), nemo.part(2, 2)) is none
}

test "a row from before queues were saved in parts still loads" {
  row = codec.from_hex(
    "62446172676f84794eb06f28e483e6183a1839183ba203d85d9491d1c8183a43353030427330183b43353030427331"
  ) else panic("that's hex")
  expect restored([row]).queue_of("argo") == fleet_with(2, "500").queue_of("argo")
  expect restored([row]).history_of("argo") == History.new()
}

test "a queue that was resumed to the last id, before that was refused, keeps its ids" {
  row = codec.from_hex(
    "830000de41674c02446172676f84794eb06f28e483e61bffffffff1bffffffff1bffffffff60"
  ) else panic("that's hex")
  var fleet = restored([row])
  expect fleet.queue_of("argo").last_acknowledged == 4_294_967_295
  expect fleet.apply(Change { buoy: "argo", action: :add("depth", "500", none) }) fails :out_of_ids
}

test "a queue is only copied if it fits" {
  fleet = fleet_with(2, "500")
  expect fleet.copy_queue(Query { buoy: "argo", subject: :queue, at: second(0), max_bytes: 10 })
    == fleet.queue_of("argo")
  expect fleet.copy_queue(Query { buoy: "argo", subject: :queue, at: second(0), max_bytes: 9 })
    is none
  expect fleet.copy_queue(Query { buoy: "stranger", subject: :queue, at: second(0), max_bytes: 0 })
    == Queue.new()
}

fn second(n: Int) -> Moment { Moment.from_seconds(n) }

fn Fleet.act_at(edit self, now: Moment, action: Action) -> Outcome {
  @apply(Change { buoy: "argo", action, at: now })
}

fn Fleet.pull_at(edit self, now: Moment) -> CommandId? {
  :pulled(next) = @act_at(now, :pull(0, none)) else panic("a pull gives the next command")
  next?.id
}

test "a command is handed out until the very moment of its deadline" {
  var fleet = new()
  _ = fleet.act_at(second(1), :add("depth", "500", second(9)))
  expect fleet.pull_at(second(9) - 1us) == 1
  expect fleet.pull_at(second(9)) is none
}

test "a replacement has only its own deadline, and its expiry brings nothing back" {
  var fleet = new()
  _ = fleet.act_at(second(1), :add("depth", "500", none))
  _ = fleet.act_at(second(1), :add("depth", "900", second(5)))
  _ = fleet.act_at(second(1), :add("rate", "10", second(5)))
  _ = fleet.act_at(second(1), :add("rate", "20", none))
  expect fleet.pull_at(second(5)) == 4
}

test "too_late goes before the other refusals, and replaces nothing" {
  var full = fleet_with(1000, "500"), spent = new()
  was = full.queue_of("argo")
  expect full.act_at(second(9), :add(each("depth", "s0"), "", second(9))) fails :too_late
  expect full.queue_of("argo") == was

  for step in 1..=4295 {
    _ = spent.act_at(second(1), :resume_after(u32(min(step * 1_000_000, 4_294_967_295))))
  }

  expect spent.act_at(second(9), :add("depth", "", second(10))) fails :out_of_ids
  expect spent.act_at(second(9), :add("depth", "", second(9))) fails :too_late
}

test "an expired command doesn't count toward the thousand, and can't be withdrawn" {
  var fleet = fleet_with(999, "500")
  expect fleet.act_at(second(1), :add("depth", "500", second(9))) == :added(1057)
  expect fleet.act_at(second(8), :add("rate", "10", none)) fails :too_many_settings
  expect fleet.act_at(second(9), :add("rate", "10", none)) == :added(1058)
  expect fleet.act_at(second(9), :withdraw(1057)) fails :not_pending
}

test "a copy leaves out the expired commands, which needn't fit" {
  var fleet = new()
  _ = fleet.act_at(second(1), :add("depth", "500", second(9)))
  expect fleet.copy_queue(Query { buoy: "argo", subject: :queue, at: second(8), max_bytes: 0 })
    is none
  expect fleet.copy_queue(Query {
    buoy: "argo",
    subject: :queue,
    at: second(9),
    max_bytes: 0,
  })?.pending == []
}

test "changes that an earlier build logged leave no history" {
  var fleet = new()
  actions: List<Action> = [
    :add("depth", "500", none),
    :add("depth", "900", none),
    :pull(0, none),
    :pull(2, none),
  ]
  for action in actions { _ = fleet.apply(Change { buoy: "argo", action }) }

  expect fleet.queue_of("argo").last_acknowledged == 2
  expect fleet.history_of("argo") == History.new()
}

test "a history is only copied if it fits, with its unsaved expiries" {
  var fleet = new()
  _ = fleet.act_at(second(1), :add("depth", "500", second(9)))
  query = Query { buoy: "argo", subject: :history, at: second(9), max_bytes: 8 }
  expect fleet.copy_history(query)?.lines.size == 1
  expect fleet.copy_history(Query { ..query, max_bytes: 7 }) is none
}

fn Fleet.has_room(self, buoy: Text, room: Size) -> Bool {
  @check_room(Change { buoy, action: :pull(0, second(0)), room }) catch _ { return false }
  true
}

test "a new buoy needs more room in a larger fleet, and a known one needs none" {
  var fleet = new()
  expect fleet.has_room("new", 1000) and not fleet.has_room("new", 0)
  for n in 0..1000 {
    _ = fleet.apply(Change { buoy: "f{n}", action: :pull(0, none), at: second(0) })
  }

  expect fleet.has_room("new", 1_000_000) and not fleet.has_room("new", 100_000)
  expect fleet.has_room("f0", 0)
}

test "a queue from before there were histories needs room for one, unless it has commands" {
  var fleet = new()
  _ = fleet.apply(Change { buoy: "argo", action: :add("depth", "500", none) })
  _ = fleet.apply(Change { buoy: "nemo", action: :pull(0, none) })
  expect fleet.has_room("argo", 0) and not fleet.has_room("nemo", 0)
}
