import keys
import server/scenarios
import ./samples { cancellation, delivery, goods_return, order, rice, void }
import ./scenes { add_device, office, test_keys, upload, with_server }

with scenarios
with Keys, keys.KeyChecks = test_keys()

fn listed() -> List<Text> {
  reply = office().get("/held")
  List.filled_by(reply.int_at("items.size"), i => {
    "{reply.text_at("items.{i}.id")} {reply.text_at("items.{i}.reason")}"
  })
}

test "a document is held until its sources appear" {
  with_server(() => {
    van = add_device("van1")
    _ = upload(van, [
      goods_return("van1-3", 3, "van1-2", rice(1)),
      cancellation("van1-4", 4, "van1-1"),
    ])
    expect listed() == ["van1-3 source_missing", "van1-4 source_missing"]

    _ = upload(van, [delivery("van1-2", 2, "van1-1", rice(5))])
    expect listed() == ["van1-2 source_missing", "van1-3 source_held", "van1-4 source_missing"]

    expect upload(van, [order("van1-1", 1, rice(5))]).int_at("held") == 0
    expect listed().is_empty()
  })
}

test "a delivery that names something other than an order is kept, and stays listed" {
  with_server(() => {
    van = add_device("van1")
    _ = upload(van, [delivery("van1-2", 2, "van1-1", rice(5))])
    _ = upload(van, [void("van1-1", 1)])
    expect listed() == ["van1-2 wrong_source"]
    expect office().get("/documents/van1-2").status() == 200
    expect van.get("/held").status() == 403
  })
}
