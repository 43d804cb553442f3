import codec
import keys
import random
import sha256
import tasks
import server/scenarios
import ./comparing { document_for }
import ./samples { cancellation, delivery, goods_return, oil, order, rice }
import ./scenes { add_device, office, test_keys, upload, with_server }
import ./model

with scenarios
with Keys, keys.KeyChecks = test_keys()

test "a return and a delivery count once their order arrives" {
  with_server(() => {
    (desk, van1, van2) = (add_device("desk"), add_device("van1"), add_device("van2"))
    _ = upload(van2, [goods_return("van2-1", 3, "van1-1", rice(2))])
    _ = upload(van1, [delivery("van1-1", 2, "desk-1", rice(6))])
    expect van1.get("/orders/desk-1").status() == 404

    _ = upload(desk, [order("desk-1", 1, rice(10))])
    shown = van1.get("/orders/desk-1")
    expect shown.text_at("customer") == "Bodega Sol" and shown.int_at("lines.0.open") == 6
    expect shown.int_at("lines.0.delivered") == 6 and shown.int_at("lines.0.returned") == 2
  })
}

test "only open orders are listed, oldest first" {
  with_server(() => {
    desk = add_device("desk")
    _ = upload(desk, [
      order("desk-1", 4, rice(1) + oil(1)),
      order("desk-2", 3, rice(1)),
      order("desk-3", 2, rice(1)),
      order("desk-4", 1, rice(1)),
    ])
    _ = upload(desk, [
      delivery("desk-5", 5, "desk-1", rice(1)),
      delivery("desk-6", 5, "desk-2", rice(1)),
      cancellation("desk-7", 5, "desk-3"),
    ])

    first = office().get("/orders?limit=1")
    expect first.text_at("items.0.id") == "desk-4"
    rest = office().get("/orders?after={first.text_at("next")}")
    expect rest.int_at("items.size") == 1 and rest.text_at("items.0.id") == "desk-1"
    expect office().get("/orders/desk-3").text_at("canceled_at").starts_with("2027-02-05")

    _ = upload(desk, [goods_return("desk-8", 6, "desk-6", rice(1))])
    expect office().get("/orders").text_at("items.1.id") == "desk-2"
  })
}

test "documents that arrive at once all find each other" {
  with_server(() => {
    sent = [
      order("desk-1", 1, rice(10)),
      delivery("van1-1", 2, "desk-1", rice(10)),
      delivery("van2-1", 3, "desk-1", rice(7)),
      goods_return("van3-1", 4, "van2-1", rice(2)),
    ]
    devices = sent.map(document => add_device(document.id.device))
    statuses = simulate(only: [], () => {
      tasks.map_index(sent.size, i => upload(devices[i], [sent[i]]).status())
    })

    expect statuses.all(status => status == 200)
    expect office().get("/orders/desk-1").int_at("lines.0.excess") == 5
  })
}

// If this fails because the rules have changed, raise `rules_version` as well as the digest, or the
// orders that are already stored will keep their old figures.
test "the rows that documents give only change with the rules' version" {
  var rng = random.new(1), text = ""
  for _ in 0..200 {
    var papers = Map<Int, model.Paper>()
    for position, paper in model.random_papers(edit rng, 18) { papers[position] = paper }
    members = papers.keys()
      .filter(position => model.order_for(papers, position) == 0)
      .map(position => document_for(papers[position], position))
    (row, lines) = rows_of(Family { order: members[0], members: copy members })
    text.add("{row.is_open} {row.canceled_at else row.written_at}\n")
    for each in lines.sorted_by(each => each.line.product[..]) {
      text.add(json.encode(each.line.figures) + json.encode(each.shares.value))
      text.add(each.cause?.name else "none")
    }
  }

  expect (rules_version, codec.hex(sha256.sha256(text.bytes)[..8])) == (1, "c3d6e903605c5a07")
}
