test "commands that expire unnoticed go by their deadlines, and then by id" {
  var queue = Queue.new()
  for n, due in [9, 7, 20, 9, 7] { _ = queue.add("s{n}", "", Moment.from_seconds(due)) }

  expect expired_by(Moment.from_seconds(10), queue).map(line => (line.id, line.at.seconds()))
    == [(2, 7), (5, 7), (1, 9), (4, 9)]
}
