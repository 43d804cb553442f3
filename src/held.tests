import keys
import server/scenarios
import ./samples { cancellation, delivery, goods_return, order, rice, void }
import ./scenes { add_device, held_documents, office, test_keys, upload, with_server }

with scenarios
with Keys, keys.KeyChecks = test_keys()

test "a document is held until its sources appear" {
  with_server(() => {
    van = add_device("van1")
    _ = upload(van, [
      goods_return("van1-3", 3, "van1-2", rice(1)),
      cancellation("van1-4", 4, "van1-1"),
    ])
    expect held_documents() == ["van1-3 source_missing", "van1-4 source_missing"]

    _ = upload(van, [delivery("van1-2", 2, "van1-1", rice(5))])
    expect held_documents()
      == ["van1-2 source_missing", "van1-3 source_held", "van1-4 source_missing"]

    expect upload(van, [order("van1-1", 1, rice(5))]).int_at("held") == 0
    expect held_documents().is_empty()
  })
}

test "a delivery that names something other than an order is kept, and stays listed" {
  with_server(() => {
    van = add_device("van1")
    _ = upload(van, [delivery("van1-2", 2, "van1-1", rice(5))])
    _ = upload(van, [void("van1-1", 1)])
    expect held_documents() == ["van1-2 wrong_source"]
    expect office().get("/documents/van1-2").status() == 200
    expect van.get("/held").status() == 403
  })
}
