const noon = Moment.from_seconds(43_200)

fn withdrawn(id: Int, was_sent: Bool) -> Line {
  Line(Pending { id: u32(id), setting: "depth", value: "500" }, noon, :withdrawn, was_sent)
}

test "a value over 200 bytes is cut at a whole character" {
  expect excerpt("") == ""
  expect excerpt("x".repeat(198) + "é") == "x".repeat(198) + "é"
  expect excerpt("x".repeat(199) + "é") == "x".repeat(199) + "..."
  expect excerpt("x".repeat(197) + "🌊") == "x".repeat(197) + "..."
  expect excerpt("x".repeat(each(201, 4096))) == "x".repeat(200) + "..."
}

test "only the latest thousand lines are kept" {
  var history = History.new()
  (first, second) = (each(0, 1, 999, 1000), each(0, 1, 2, 1000))
  history.record(List.filled_by(first, n => withdrawn(n + 1, false)))
  history.record(List.filled_by(second, n => withdrawn(first + n + 1, false)))
  expect history.lines.map(line => Int(line.id))
    == List.filled_by(first + second, n => n + 1).last_items(1000)
}

test "a line is only acknowledged by its own id, and only if it was sent" {
  var history = History.new()
  history.record([withdrawn(1, true), withdrawn(2, false), withdrawn(3, true)])
  for id in [2, 3, 4] { history.hear(u32(id), noon + 1m) }

  expect history.lines == [
    withdrawn(1, true),
    withdrawn(2, false),
    Line { ..withdrawn(3, true), reach: :acknowledged },
  ]
  expect history.last_heard == noon + 1m
}
