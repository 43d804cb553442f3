import keys
import server/db { Db }
import server/scenarios
import server/test_db
import ./samples { delivery, goods_return, id, on_day, order, rice }
import ./scenes { add_device, test_keys, upload, with_server }

with scenarios
with Keys, keys.KeyChecks = test_keys()
with Db = test_db.of_scene()

fn members_until(day: Int) -> List<Text> {
  db
    .snapshot(tx => load_until(edit tx, [id("van1-1")], on_day(day)))
    .flat_map(family => family.members.map(member => "{member.id}"))
    .sorted()
}

test "a family up to a time has just the documents whose whole chain is before it" {
  with_server(() => {
    _ = upload(add_device("van1"), [
      order("van1-1", 3, rice(10)),
      delivery("van1-2", 2, "van1-1", rice(5)),
      delivery("van1-3", 6, "van1-1", rice(5)),
      goods_return("van1-4", 4, "van1-3", rice(1)),
    ])
    expect members_until(3) == []
    expect members_until(6) == ["van1-1", "van1-2"]
    expect members_until(7) == ["van1-1", "van1-2", "van1-3", "van1-4"]
  })
}

test "a batch ends after a large order, or at 100 orders" {
  with_server(() => {
    van = add_device("van1")
    orders = List.filled_by(103, i => order("van1-{i + 1}", 1, rice(1)))
    _ = upload(van, orders)
    _ = upload(van, List.filled_by(500, i => delivery("van1-{i + 104}", 2, "van1-2", rice(1))))

    order_ids = orders.map(each => each.id)
    batches = db.snapshot(tx => in_batches(edit tx, order_ids))
    expect batches == [order_ids[..2], order_ids[2..102], order_ids[102..]]
  })
}
