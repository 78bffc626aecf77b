fn Queue.ids(self) -> List<CommandId> { @pending.map(waiting => waiting.id) }

test "a replacement takes the old command out, and joins the back of the queue" {
  var queue = Queue.new()
  expect queue.add("depth", "500") == 1
  expect queue.add("rate", "10") == 2
  expect queue.add("depth", "900") == 3
  expect queue.ids() == [2, 3]
}

test "a full queue refuses a new setting, and still takes a replacement" {
  var queue = Queue.new()
  for n in 0..1000 { _ = queue.add("s{n}", "") }
  expect queue.add("depth", "500") fails :too_many_settings
  expect queue.add("s0", "again") == 1001
}

test "ids don't wrap around" {
  var queue = Queue { last_queued: 4_294_967_294 }
  expect queue.add("depth", "500") == 4_294_967_295
  expect queue.add("depth", "900") fails :out_of_ids
  expect queue.ids() == [4_294_967_295]
}
