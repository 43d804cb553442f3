import keys
import server/scenarios
import ./comparing
import ./documents { Document }
import ./samples { cancellation, delivery, goods_return, oil, order, rice }
import ./scenes { add_device, office, test_keys, upload, with_server }

with scenarios
with Keys, keys.KeyChecks = test_keys()

test "a line that two drivers filled is exposed, with both of their notes" {
  with_server(() => {
    (van1, van2) = (add_device("van1"), add_device("van2"))
    _ = upload(van2, [delivery("van2-1", 3, "van1-1", rice(10) + oil(1))])
    _ = upload(van1, [order("van1-1", 1, rice(10) + oil(2))])
    expect office().get("/excess").int_at("items.size") == 0

    _ = upload(van1, [delivery("van1-2", 2, "van1-1", rice(8) + oil(1))])
    listed = office().get("/excess")
    expect listed.int_at("items.size") == 1 and listed.text_at("items.0.product") == "rice"
    expect listed.text_at("items.0.cause") == "double_filled"
      and listed.int_at("items.0.excess") == 8

    // The excess is on the note that was signed last, though that one arrived first.
    expect listed.text_at("items.0.deliveries.1.delivery") == "van2-1"
    expect listed.int_at("items.0.deliveries.1.excess") == 8
    expect van1.get("/excess").status() == 403
  })
}

// A customer orders 10 of rice from van1, gets them, and cancels on the 3rd.
fn filled_and_canceled() -> List<Document> {
  [
    order("van1-1", 1, rice(10)),
    delivery("van1-2", 2, "van1-1", rice(10)),
    cancellation("van1-3", 3, "van1-1"),
  ]
}

// Uploads the documents one at a time, and describes the line that they make.
fn line_after(sent: [Document]) -> Text {
  (van1, van2) = (add_device("van1"), add_device("van2"))
  for document in sent {
    expect upload(if document.id.device == "van1" { van1 } else { van2 }, [document]).status()
      == 200
  }

  shown = office().get("/orders/van1-1")
  ["matched", "excess", "canceled", "open"]
    .map(figure => "{shown.int_at("lines.0.{figure}")} {figure}")
    .join(", ")
}

test "goods that are brought after a canceled order came back are excess, in any order of upload" {
  var sent = filled_and_canceled()
    + [goods_return("van1-4", 4, "van1-2", rice(10)), delivery("van2-1", 5, "van1-1", rice(10))]
  sent.swap(each(0..5), 4)
  if each(false, true) { sent.reverse() }

  with_server(() => {
    expect line_after(sent) == "0 matched, 10 excess, 10 canceled, 0 open"
    expect comparing.shown_orders() == [
      "van1-1 rice: 0 billed, 0 to collect, 10 undecided, 0 to credit",
      "van1-1 rice: 10 excess, 0 over-returned",
      "van1-1 rice: cause after_cancellation; van1-2 10-10 carries 0, van2-1 10-0 carries 10",
    ]
  })
}

test "a return after a cancellation comes off any excess, and otherwise shrinks the order" {
  with_server(() => {
    expect line_after(
      filled_and_canceled() + [
        goods_return("van1-4", 4, "van1-2", rice(4)),
        delivery("van2-1", 5, "van1-1", rice(7)),
        goods_return("van2-2", 6, "van2-1", rice(2)),
      ]
    ) == "6 matched, 5 excess, 4 canceled, 0 open"
    expect office().get("/excess").text_at("items.0.cause") == "double_filled"
  })
}

test "an exchange makes no excess if its return doesn't come first, or the order stands" {
  (return_day, delivery_day, is_canceled) = each((4, 4, true), (6, 5, true), (4, 5, false))
  var sent = filled_and_canceled() + [
    goods_return("van1-4", return_day, "van1-2", rice(10)),
    delivery("van2-1", delivery_day, "van1-1", rice(10)),
  ]
  sent.retain(document => is_canceled or document.content is not :cancellation(_))

  with_server(() => {
    expect line_after(sent) == "10 matched, 0 excess, 0 canceled, 0 open"
  })
}
