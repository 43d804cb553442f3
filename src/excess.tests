import keys
import server/scenarios
import ./main { with_server }
import ./samples { delivery, oil, order, rice }
import ./scenes { add_device, office, test_keys, upload }

with scenarios
with Keys, keys.KeyChecks = test_keys()

test "a line that two drivers filled is exposed, with both of their notes" {
  with_server(() => {
    (van1, van2) = (add_device("van1"), add_device("van2"))
    _ = upload(van2, [delivery("van2-1", 3, "van1-1", rice(10) + oil(1))])
    _ = upload(van1, [order("van1-1", 1, rice(10) + oil(2))])
    expect office().get("/excess").int_at("items.size") == 0

    _ = upload(van1, [delivery("van1-2", 2, "van1-1", rice(8) + oil(1))])
    listed = office().get("/excess")
    expect listed.int_at("items.size") == 1 and listed.text_at("items.0.product") == "rice"
    expect listed.text_at("items.0.cause") == "double_filled"
      and listed.int_at("items.0.excess") == 8

    // The excess is on the note that was signed last, though that one arrived first.
    expect listed.text_at("items.0.deliveries.1.delivery") == "van2-1"
    expect listed.int_at("items.0.deliveries.1.excess") == 8
    expect van1.get("/excess").status() == 403
  })
}
