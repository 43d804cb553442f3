import ./samples { cancellation, delivery, goods_return, id, order, rice, void }

fn upload(rest: Str) -> Upload {
  json.decode_strict<Upload>(`{"number":1,"at":"2027-02-01T08:00:00-05:00",` + rest + "}")
}

test "an upload's kind says which fields it has" {
  lines = `"lines":[{"product":"rice","quantity":2}]`
  expect upload(`"kind":"return","delivery":"van1-2",` + lines).content.value
    == goods_return("van1-1", 1, "van1-2", rice(2)).content
  expect upload(`"kind":"void"`).content.value == :void
  expect upload(`"kind":"delivery","order":"van1-2",` + lines) fails json.Error { .. }  // unsigned
  expect upload(`"kind":"order","customer":"Sol","lines":[]`) fails json.Error { .. }
  expect upload(`"kind":"cancellation","order":"van1-2",` + lines) fails json.Error { .. }
}

fn order_among(document: Document, others: [Document]) -> DocumentId? {
  order_of(document, Map.of(others, other => (other.id, other)))
}

test "a return reaches its order only through its delivery" {
  (ordered, delivered) = (order("desk-1", 1, rice(5)), delivery("van1-1", 2, "desk-1", rice(5)))
  returned = goods_return("van2-1", 3, "van1-1", rice(1))
  expect order_among(returned, [ordered]) is none
  expect order_among(returned, [delivered]) is none
  expect order_among(returned, [ordered, delivered]) == id("desk-1")
  expect order_among(ordered, []) == id("desk-1")
}

test "a source of the wrong kind leads to no order" {
  known = [
    order("desk-1", 1, rice(5)),
    cancellation("desk-2", 1, "desk-1"),
    delivery("van1-1", 2, "van1-1", rice(1)),
    goods_return("van1-2", 2, "desk-1", rice(1)),
    goods_return("van1-3", 2, "desk-2", rice(1)),
    goods_return("van1-4", 2, "van1-1", rice(1)),
    void("van1-5", 2),
  ]
  expect known[2..].all(document => order_among(document, known) is none)
}
