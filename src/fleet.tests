import ./sample_fleets { act_at, fleet_with, second }

fn Fleet.pull_at(edit self, now: Moment) -> CommandId? {
  :pulled(next) = act_at(edit self, now, :pull(0, none)) else panic("a pull gives the next command")
  next?.id
}

test "a command is handed out until the very moment of its deadline" {
  var fleet = new()
  _ = act_at(edit fleet, second(1), :add("depth", "500", second(9)))
  expect fleet.pull_at(second(9) - 1us) == 1
  expect fleet.pull_at(second(9)) is none
}

test "a replacement has only its own deadline, and its expiry brings nothing back" {
  var fleet = new()
  _ = act_at(edit fleet, second(1), :add("depth", "500", none))
  _ = act_at(edit fleet, second(1), :add("depth", "900", second(5)))
  _ = act_at(edit fleet, second(1), :add("rate", "10", second(5)))
  _ = act_at(edit fleet, second(1), :add("rate", "20", none))
  expect fleet.pull_at(second(5)) == 4
}

test "too_late goes before the other refusals, and replaces nothing" {
  var full = fleet_with(1000, "500"), spent = new()
  was = full.queue_of("argo")
  expect act_at(edit full, second(9), :add(each("depth", "s0"), "", second(9))) fails :too_late
  expect full.queue_of("argo") == was

  for step in 1..=4295 {
    _ = act_at(edit spent, second(1), :resume_after(u32(min(step * 1_000_000, 4_294_967_295))))
  }

  expect act_at(edit spent, second(9), :add("depth", "", second(10))) fails :out_of_ids
  expect act_at(edit spent, second(9), :add("depth", "", second(9))) fails :too_late
}

test "an expired command doesn't count toward the thousand, and can't be withdrawn" {
  var fleet = fleet_with(999, "500")
  expect act_at(edit fleet, second(1), :add("depth", "500", second(9))) == :added(1057)
  expect act_at(edit fleet, second(8), :add("rate", "10", none)) fails :too_many_settings
  expect act_at(edit fleet, second(9), :add("rate", "10", none)) == :added(1058)
  expect act_at(edit fleet, second(9), :withdraw(1057)) fails :not_pending
}

test "changes that an earlier build logged leave no history" {
  var fleet = new()
  actions: List<Action> = [
    :add("depth", "500", none),
    :add("depth", "900", none),
    :pull(0, none),
    :pull(2, none),
  ]
  for action in actions { _ = fleet.apply(Change { buoy: "argo", action }) }

  expect fleet.queue_of("argo").last_acknowledged == 2
  expect fleet.history_of("argo") == History.new()
}
