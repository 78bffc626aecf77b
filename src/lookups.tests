import ./sample_fleets { act_at, fleet_with, second }

test "a queue is only copied if it fits" {
  state = fleet_with(2, "500")
  expect copy_queue(state, Query { buoy: "argo", subject: :queue, at: second(0), byte_limit: 10 })
    == state.queue_of("argo")
  expect copy_queue(state, Query { buoy: "argo", subject: :queue, at: second(0), byte_limit: 9 })
    is none
  expect copy_queue(state, Query {
    buoy: "stranger",
    subject: :queue,
    at: second(0),
    byte_limit: 0,
  }) == Queue.new()
}

test "a copy leaves out the expired commands, which needn't fit" {
  var state = fleet.new()
  _ = act_at(edit state, second(1), :add("depth", "500", second(9)))
  expect copy_queue(state, Query { buoy: "argo", subject: :queue, at: second(8), byte_limit: 0 })
    is none
  expect copy_queue(state, Query {
    buoy: "argo",
    subject: :queue,
    at: second(9),
    byte_limit: 0,
  })?.pending == []
}

test "a history is only copied if it fits, with its unsaved expiries" {
  var state = fleet.new()
  _ = act_at(edit state, second(1), :add("depth", "500", second(9)))
  query = Query { buoy: "argo", subject: :history, at: second(9), byte_limit: 8 }
  expect copy_history(state, query)?.lines.size == 1
  expect copy_history(state, Query { ..query, byte_limit: 7 }) is none
}
