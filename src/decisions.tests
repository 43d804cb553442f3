import keys
import random
import tasks
import server/db { Db }
import server/scenarios { Reply, TestClient, anonymous }
import server/test_db
import server/two_worlds
import ./comparing
import ./samples { cancellation, delivery, goods_return, on_day, order, rice }
import ./scenes {
  add_device, decide, draft, must_close_on, must_decide, must_hand_in, office, outcome, read_pages,
  report, statement, test_keys, upload, with_server,
}

with scenarios
with Keys, keys.KeyChecks = test_keys()
with Db = test_db.of_scene()

// Leaves 5 of rice in excess on the order van1-1.
fn van_with_excess() -> TestClient {
  van = add_device("van1")
  _ = upload(van, [order("van1-1", 1, rice(10)), delivery("van1-2", 2, "van1-1", rice(15))])
  van
}

test "a line leaves the list once its excess is billed or has come back" {
  with_server(() => {
    van = van_with_excess()
    expect decide(van, "a", "bill", 2).status() == 403
    expect decide(office(), "a", "bill", 2).int_at("undecided") == 3
    expect decide(office(), "b", "collect", 4).text_at("error")
      == "The most that there is to collect is 3."
    expect decide(office(), "c", "collect", 3).status() == 201
    expect office().get("/excess").int_at("items.0.to_collect") == 3

    _ = upload(van, [goods_return("van1-3", 3, "van1-2", rice(3))])
    expect office().get("/excess").int_at("items.size") == 0
    expect office().get("/decisions?order=van1-1").text_at("items.1.action") == "collect"
    expect office().get("/decisions?order=van1-2").int_at("items.size") == 0
  })
}

test "a return that turns up after the bill puts the line back on the list" {
  with_server(() => {
    van = van_with_excess()
    _ = decide(office(), "a", "bill", 5)
    _ = upload(van, [goods_return("van1-3", 3, "van1-2", rice(7))])
    expect office().get("/excess").int_at("items.0.to_credit") == 5
    expect decide(office(), "b", "credit", 5).int_at("billed") == 0
    expect office().get("/excess").int_at("items.size") == 0
  })
}

test "a mistaken bill can be taken back, and its goods collected instead" {
  with_server(() => {
    van = van_with_excess()
    expect decide(office(), "a", "bill", 5).status() == 201
    expect decide(office(), "b", "credit", 6).text_at("code") == "too_much"
    expect decide(office(), "c", "credit", 5).body
      == `{"billed":0,"to_collect":0,"undecided":5,"to_credit":0}`
    expect office().get("/excess").int_at("items.0.undecided") == 5
    expect decide(office(), "d", "credit", 1).text_at("code") == "too_much"
    expect decide(office(), "e", "collect", 5).status() == 201
    expect read_pages("/decisions", each => each.at("action").text())
      == ["bill", "credit", "collect"]

    _ = report(van, on_day(20), 2)
    must_close_on(10)
    expect statement(1) == ["Bodega Sol rice: delivered 15, matched 10, to_invoice 10, unsettled 5"]
  })
}

test "a bill that's taken back after its period has closed comes off the next statement" {
  with_server(() => {
    _ = report(van_with_excess(), on_day(20), 2)
    expect decide(office(), "a", "bill", 5).status() == 201
    must_close_on(10)
    expect decide(office(), "b", "credit", 5).status() == 201
    taken_back = "Bodega Sol rice: billed -5, to_invoice -5, unsettled 5"
    expect draft(20) == [taken_back]

    must_close_on(20)
    expect statement(1) == ["Bodega Sol rice: delivered 15, matched 10, billed 5, to_invoice 15"]
    expect statement(2) == [taken_back]
  })
}

test "a bill that was never credited covers a later excess, which isn't listed" {
  with_server(() => {
    van1 = add_device("van1")
    must_hand_in(van1, [order("van1-1", 1, rice(10)), delivery("van1-2", 2, "van1-1", rice(15))])
    must_decide("van1-1", "bill", 5)
    must_close_on(10)

    must_hand_in(van1, [goods_return("van1-3", 12, "van1-2", rice(5))])
    expect office().get("/excess").int_at("items.0.to_credit") == 5
    must_close_on(20)
    expect statement(2) == ["Bodega Sol rice: returned 5, billed -5, to_invoice -5"]

    must_hand_in(add_device("van2"), [delivery("van2-1", 22, "van1-1", rice(5))])
    expect office().get("/excess").int_at("items.size") == 0
    must_close_on(28)
    expect statement(3) == ["Bodega Sol rice: delivered 5, billed 5, to_invoice 5"]
  })
}

test "a credit leaves a collection as it was, and may go beyond what's due for credit" {
  with_server(() => {
    van = add_device("van1")
    _ = upload(van, [order("van1-1", 1, rice(10)), delivery("van1-2", 2, "van1-1", rice(18))])
    expect decide(office(), "a", "bill", 5).status() == 201
    expect decide(office(), "b", "collect", 3).status() == 201
    expect decide(office(), "c", "credit", 2).body
      == `{"billed":3,"to_collect":3,"undecided":2,"to_credit":0}`

    _ = upload(van, [goods_return("van1-3", 3, "van1-2", rice(7))])
    expect comparing.shown_orders()
      .has("van1-1 rice: 3 billed, 0 to collect, 0 undecided, 2 to credit")
    expect decide(office(), "d", "credit", 4).text_at("code") == "too_much"
    expect decide(office(), "e", "credit", 3).body
      == `{"billed":0,"to_collect":0,"undecided":1,"to_credit":0}`
  })
}

test "a return that takes nothing off the excess doesn't finish its collection" {
  with_server(() => {
    van = add_device("van1")
    _ = upload(van, [
      order("van1-1", 1, rice(10)),
      delivery("van1-2", 2, "van1-1", rice(7)),
      cancellation("van1-3", 4, "van1-1"),
      delivery("van1-4", 5, "van1-1", rice(5)),
    ])
    expect decide(office(), "a", "collect", 5).status() == 201

    // These were written before the cancellation, so van1-4 is still all excess.
    _ = upload(van, [goods_return("van1-5", 3, "van1-2", rice(5))])
    expect office().get("/excess").int_at("items.0.to_collect") == 5
    _ = upload(van, [
      delivery("van1-6", 3, "van1-1", rice(3)),
      goods_return("van1-7", 3, "van1-6", rice(3)),
    ])
    expect decide(office(), "b", "collect", 1).text_at("code") == "too_much"

    _ = upload(van, [goods_return("van1-8", 6, "van1-4", rice(5))])
    expect office().get("/excess").int_at("items.size") == 0
  })
}

test "a return that was held counts toward a collection once its delivery arrives" {
  with_server(() => {
    van = van_with_excess()
    _ = upload(van, [goods_return("van1-4", 4, "van1-3", rice(3))])
    _ = decide(office(), "a", "collect", 5)
    _ = upload(van, [delivery("van1-3", 3, "van1-1", rice(1))])
    expect excess_and_collection() == (3, 2)
  })
}

test "a collection whose excess has gone doesn't pass to the next excess" {
  with_server(() => {
    van = add_device("van1")
    _ = upload(van, [
      order("van1-1", 1, rice(10)),
      delivery("van1-2", 1, "van1-1", rice(10)),
      goods_return("van1-3", 3, "van1-2", rice(5)),
      cancellation("van1-4", 4, "van1-1"),
      delivery("van1-5", 5, "van1-1", rice(5)),
    ])
    expect decide(office(), "a", "collect", 5).status() == 201

    // The customer held all 10 at this earlier cancellation, but only 5 the day after.
    _ = upload(van, [cancellation("van1-6", 2, "van1-1")])
    expect excess_and_collection() == (5, 5)

    _ = upload(van, [goods_return("van1-7", 6, "van1-2", rice(5))])
    expect office().get("/excess").int_at("items.size") == 0

    _ = upload(van, [delivery("van1-8", 9, "van1-1", rice(3))])
    expect office().get("/excess").int_at("items.0.undecided") == 3
  })
}

// The excess of the only line that there is, and how much of that is to be collected.
fn excess_and_collection() -> (Int, Int) {
  listed = office().get("/excess")
  if listed.int_at("items.size") == 0 { return (0, 0) }
  (listed.int_at("items.0.excess"), listed.int_at("items.0.to_collect"))
}

test "a document only shrinks a collection, and only as far as it ends the excess" (seed: u64) {
  set_time_limit(120s)
  with_server(() => {
    var rng = random.new(seed), notes: List<Text> = ["van1-2"]
    van = van_with_excess()
    for number in 3..15 {
      if rng.below(2) == 0 {
        _ = decide(office(), "key{number}", "collect", 1 + rng.below(3))
      }

      (own, day, lines) = ("van1-{number}", 1 + rng.below(6), rice(1 + rng.below(4)))
      document = match rng.below(5) {
        0 => cancellation(own, day, "van1-1")
        1..=2 => goods_return(own, day, notes[rng.below(notes.size)], lines)
        else => delivery(own, day, "van1-1", lines)
      }

      if document.content is :delivery(_) { notes.push(own) }

      (excess_before, wanted) = excess_and_collection()
      expect upload(van, [document]).status() == 200
      (excess, still_wanted) = excess_and_collection()
      expect still_wanted
        == if document.content is :goods_return(_) {
          max(wanted - (excess_before - excess), 0)
        } else {
          min(wanted, excess)
        }
    }
  })
}

test "each statement has the decisions since the last, whether or not a document came too" (
  seed: u64,
) {
  set_time_limit(120s)
  with_server(() => {
    var rng = random.new(seed), billed = 0, invoiced = 0
    van = add_device("van1")
    must_hand_in(van, [order("van1-1", 1, rice(10)), delivery("van1-2", 2, "van1-1", rice(12))])
    for period in 1..=6 {
      for i in 0..rng.below(4) {
        (action, quantity) = (Action.all[rng.below(3)], 1 + rng.below(2))
        status = decide(office(), "key{period}-{i}", action.name, quantity).status()
        if action == :collect { continue }

        after = if action == :bill { billed + quantity } else { billed - quantity }
        expect status == if 0 <= after <= 2 { 201 } else { 409 }
        if status == 201 { billed = after }
      }

      must_close_on(2 + period)
      items = json.parse(office().get("/periods/{period}/statement").body)
      invoiced += items.at("items").items().map(item => item.at("to_invoice").int()).sum()
      expect invoiced == 10 + billed
    }
  })
}

test "when two clerks take one bill back at once, only one of them does" {
  with_server(() => {
    _ = van_with_excess()
    _ = decide(office(), "a", "bill", 5)
    statuses = tasks.map_index(2, i => decide(office(), "key{i}", "credit", 4).status())
    expect statuses.sorted() == [201, 409]
    expect office().get("/excess").int_at("items.0.billed") == 1
  })
}

test "when two clerks bill one excess at once, only one of them does" {
  with_server(() => {
    _ = van_with_excess()
    statuses = tasks.map_index(2, i => decide(office(), "key{i}", "bill", 4).status())
    expect statuses.sorted() == [201, 409]
    expect office().get("/decisions").int_at("items.size") == 1
  })
}

test "a retry doesn't bill twice, even if a reply is lost" {
  with_server(() => {
    _ = van_with_excess()
    _ = simulate(only: [:lost_reply], () => decide(office(), "a", "bill", 2))
    expect decide(office(), "a", "bill", 2).status() == 201
    expect office().get("/excess").int_at("items.0.billed") == 2

    unkeyed = `{"order":"van1-1","product":"rice","action":"bill","quantity":1}`
    expect office().post("/decisions", unkeyed).status() == 400
  })
}

test "a key can't be used for a second decision, unless its first was refused" {
  with_server(() => {
    _ = van_with_excess()
    expect outcome(decide(office(), "a", "bill", 2)) == "201"
    expect outcome(decide(office(), "a", "bill", 3)) == "409 key_reused"
    expect outcome(decide(office(), "b", "bill", 4)) == "409 too_much"
    reply = decide(office(), "b", "bill", 3)
    expect reply.status() == 201 and reply.int_at("billed") == 5
    expect read_pages(
      "/decisions",
      each => "{each.at("action").text()} {each.at("quantity").int()}",
    ) == ["bill 2", "bill 3"]
  })
}

test "whatever fails, a bill that's sent again is made once" {
  set_time_limit(120s)
  with_server(() => {
    _ = van_with_excess()
    is_accepted = simulate(() => decide(office(), "a", "bill", 2).end is :status(201))
    if is_accepted { expect office().get("/decisions").int_at("items.size") == 1 }

    expect decide(office(), "a", "bill", 2).int_at("billed") == 2
    expect office().get("/decisions").int_at("items.size") == 1
    expect office().get("/excess").int_at("items.0.undecided") == 3
  })
}

test "a device can't tell what the office has billed" {
  set_time_limit(120s)
  two_worlds.run(with_server, worlds => {
    van = van_with_excess()
    _ = worlds.secretly(
      owner: office(),
      outsiders: [van, anonymous()],
      () => decide(office(), "a", "bill", 2),
    )
    expect van.get("/orders/van1-1").int_at("lines.0.excess") == 5

    closing = json.object().put("ends_at", on_day(3)).finish()
    expect [van, anonymous()].map(each => each.post("/periods", closing).status()) == [403, 401]
  })
}

// Writes as a faulty route might, with any quantity and any total.
fn record(action: Action, quantity: Int, billed: Int) {
  db.transaction(tx => {
    tx.execute("""
      insert into decision (order_id, product, action, quantity)
      values ('van1-1', 'rice', {action}, {quantity})
      """)
    tx.execute("update order_line set billed = {billed}")
  })
}

test "the database keeps what's billed equal to the decisions, and within the excess" {
  with_server(() => {
    van = van_with_excess()
    expect db.execute("update order_line set billed = 2") fails error.Error { .. }
    expect record(:bill, 2, billed: 0) fails error.Error { .. }
    expect record(:collect, 2, billed: 2) fails error.Error { .. }
    expect record(:bill, 6, billed: 6) fails error.Error { .. }
    expect record(:bill, 5, billed: 5) succeeds

    _ = upload(van, [goods_return("van1-3", 3, "van1-2", rice(2))])
    expect record(:credit, 6, billed: -1) fails error.Error { .. }
    expect record(:credit, 2, billed: 3) succeeds
    expect record(:credit, 3, billed: 0) succeeds
    expect record(:bill, 4, billed: 4) fails error.Error { .. }

    // One more has now come back than was delivered.
    _ = upload(van, [goods_return("van1-4", 3, "van1-2", rice(14))])
    expect record(:credit, 2, billed: -2) fails error.Error { .. }
    expect record(:credit, 1, billed: -1) succeeds
  })
}

test "the database refuses to change or delete a decision" {
  with_server(() => {
    _ = van_with_excess()
    expect decide(office(), "a", "collect", 2).status() == 201
    expect db.execute("update decision set quantity = 1") fails error.Error { .. }
    expect db.execute("delete from decision") fails error.Error { .. }
  })
}
