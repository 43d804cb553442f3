import keys
import server/scenarios
import ./documents { Line }
import ./samples { cancellation, delivery, goods_return, order, rice, void }
import ./scenes {
  add_device, held_documents, must_close_on, must_hand_in, office, read_pages, statement, test_keys,
  upload, waiting, with_server,
}

with scenarios
with Keys, keys.KeyChecks = test_keys()

test "a document is held until its sources appear" {
  with_server(() => {
    van = add_device("van1")
    _ = upload(van, [
      goods_return("van1-3", 3, "van1-2", rice(1)),
      cancellation("van1-4", 4, "van1-1"),
    ])
    expect held_documents() == ["van1-3 source_missing", "van1-4 source_missing"]

    _ = upload(van, [delivery("van1-2", 2, "van1-1", rice(5))])
    expect held_documents()
      == ["van1-2 source_missing", "van1-3 source_held", "van1-4 source_missing"]

    expect upload(van, [order("van1-1", 1, rice(5))]).int_at("held") == 0
    expect held_documents().is_empty()
  })
}

test "a delivery that names something other than an order is kept, and stays listed" {
  with_server(() => {
    van = add_device("van1")
    _ = upload(van, [delivery("van1-2", 2, "van1-1", rice(5))])
    _ = upload(van, [void("van1-1", 1)])
    expect held_documents() == ["van1-2 wrong_source"]
    expect office().get("/documents/van1-2").status() == 200
    expect van.get("/held").status() == 403
  })
}

test "a misspelled product is excess, and a wrong source is neither invoiced nor stops a close" {
  with_server(() => {
    must_hand_in(add_device("van1"), [
      order("van1-1", 1, rice(10)),
      delivery("van1-2", 2, "van1-1", [Line { product: "Rice", quantity: 10 }]),
      cancellation("van1-3", 3, "van1-2"),
      delivery("van1-4", 3, "van1-2", rice(10)),
    ])
    shown = office().get("/orders/van1-1")
    expect shown.text_at("lines.1.product") == "rice" and shown.int_at("lines.1.open") == 10
    expect read_pages("/excess", line => {
      "{line.at("product").text()} {line.at("excess").int()} {line.at("cause").text()}"
    }) == ["Rice 10 not_ordered"]

    expect held_documents() == ["van1-3 wrong_source", "van1-4 wrong_source"]

    must_close_on(10)
    expect statement(1) == ["Bodega Sol Rice: delivered 10, unsettled 10"]
    expect waiting(1) == ["van1-4"]
  })
}
