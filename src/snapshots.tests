import codec
import ./sample_fleets { act_at, fleet_with, second }

fn Fleet.rows(self) -> List<List<u8>> {
  var rows = List<List<u8>>()
  @each_row(row => rows.push(bytes.encode(row)))
  rows
}

fn restored(rows: [List<u8>]) -> Fleet {
  var fleet = new()
  for row in rows {
    fleet.restore(bytes.try_decode<Part>(row) else panic("a row can't be read"))
  }

  fleet
}

test "a snapshot gives back the same queues, however long they are" {
  fleet = fleet_with(each(0, 1, 15, 16, 17, 32, 33, 1000), "500")
  expect restored(fleet.rows()) == fleet
}

test "a snapshot gives back the same history, whether it's longer or shorter than the queue" {
  var fleet = fleet_with(each(0, 17), "500")
  for n in 0..each(0, 16, 17, 1001) {
    _ = act_at(edit fleet, second(n), :add("depth", "{n}", second(9999)))
  }

  _ = act_at(edit fleet, second(2000), :pull(0, second(1999)))
  again = restored(fleet.rows())
  expect again.history_of("argo") == fleet.history_of("argo")
  expect again.queue_of("argo") == fleet.queue_of("argo")
}

test "a snapshot's rows are small, even if the queues aren't" {
  expect fleet_with(100, "v".repeat(4096)).rows().all(row => row.size < 70_000)
}

test "parts that are repeated, swapped or from another queue aren't joined" {
  fleet = fleet_with(4, "500")
  (argo, nemo) = (fleet.queue_of("argo"), fleet.queue_of("nemo"))
  expect buoy_queue.join(argo.part(0, 2), argo.part(2, 2)) == argo
  expect buoy_queue.join(argo.part(0, 2), argo.part(0, 2)) is none
  expect buoy_queue.join(argo.part(2, 2), argo.part(0, 2)) is none
  expect buoy_queue.join(argo.part(0, 2), nemo.part(2, 2)) is none
}

test "a row from before queues were saved in parts still loads" {
  row = codec.from_hex(
    "62446172676f84794eb06f28e483e6183a1839183ba203d85d9491d1c8183a43353030427330183b43353030427331"
  ) else panic("that's hex")
  expect restored([row]).queue_of("argo") == fleet_with(2, "500").queue_of("argo")
  expect restored([row]).history_of("argo") == History.new()
}

test "a queue that was resumed to the last id, before that was refused, keeps its ids" {
  row = codec.from_hex(
    "830000de41674c02446172676f84794eb06f28e483e61bffffffff1bffffffff1bffffffff60"
  ) else panic("that's hex")
  var fleet = restored([row])
  expect fleet.queue_of("argo").last_acknowledged == 4_294_967_295
  expect fleet.apply(Change { buoy: "argo", action: :add("depth", "500", none) }) fails :out_of_ids
}
