// The ticket's cases are here, dated February 2027 like the other tests.
import keys
import tasks
import server/db { Db }
import server/scenarios { TestClient }
import server/test_db
import ./main { with_server }
import ./samples { delivery, order_by, rice }
import ./scenes { add_device, office, spell, test_keys, upload }
import ./statements { hand_in, read_pages }

with scenarios
with Keys, keys.KeyChecks = test_keys()

pub fn listed(query: Str = "") -> List<Text> {
  read_pages("/spellings?{query}", pair => {
    "{pair.at("spelling").text()} to {pair.at("customer").text()}"
  })
}

pub fn record(spelling: Str, customer: Str) { expect spell(spelling, customer).status() == 200 }

// ## The list

test "a pair is recorded once, and can be replaced or removed" {
  with_server(() => {
    for _ in 0..2 {
      reply = spell("sol", "Sol")
      expect reply.status() == 200 and reply.body == `{"spelling":"sol","customer":"Sol"}`
    }

    expect office().get("/spellings").body == `{"items":[{"spelling":"sol","customer":"Sol"}]}`
    record("sol", "Luna")
    expect listed() == ["sol to Luna"]

    reply = spell("sol", "sol")
    expect reply.status() == 200 and reply.body == `{"spelling":"sol","customer":"sol"}`
    expect listed() == []
  })
}

test "a pair that would make a chain is refused" {
  with_server(() => {
    record("sol", "Sol")
    for (spelling, customer) in [("SOL", "sol"), ("Sol", "Bodega Sol"), ("Sol", "sol")] {
      reply = spell(spelling, customer)
      expect reply.status() == 409 and reply.text_at("code") == "chained"
    }

    record("Sol", "Sol")
    expect listed() == ["sol to Sol"]
    record("SOL", "Sol")
    expect spell("sol", "SOL").text_at("code") == "chained"
    expect listed() == ["SOL to Sol", "sol to Sol"]
  })
}

test "of two pairs that would make a chain and are sent at once, one is refused" {
  with_server(() => {
    sent = [("SOL", "sol"), ("sol", "Sol")]
    statuses =
      simulate(only: [], () => tasks.map_index(2, i => spell(sent[i].0, sent[i].1).status()))
    expect statuses.sorted() == [200, 409]
    expect listed() == [if statuses[0] == 200 { "SOL to sol" } else { "sol to Sol" }]
  })
}

test "the database refuses a name that's both a spelling and a customer" {
  with_server(() => {
    record("sol", "Sol")
    record("luna", "Luna")
    with db.Pool = db.new_pool(), Db = test_db.of_scene() {
      expect db.execute("insert into pair values ('SOL', 'sol')") fails error.Error { .. }
      expect db.execute("insert into pair values ('Sol', 'Bodega')") fails error.Error { .. }
      expect db.execute("insert into pair values ('Mar', 'Mar')") fails error.Error { .. }
      expect db.execute(
        "update pair set customer = 'sol' where spelling = 'luna'"
      ) fails error.Error { .. }
      expect db.execute("insert into pair values ('SOL', 'Sol')") succeeds
    }
  })
}

test "a pair needs two valid names, and the office's token" {
  with_server(() => {
    invalid: List<Text> = ["", "a".repeat(201), "S\0l"]
    for name in invalid {
      expect spell(name, "Sol").status() == 400 and spell("sol", name).status() == 400
      expect spell(name, name).status() == 400
    }

    van = add_device("van1")
    expect van.post("/spellings", `{"spelling":"sol","customer":"Sol"}`).status() == 403
    expect van.get("/spellings").status() == 403
    expect listed() == []
  })
}

test "pages of any size have every pair once, in code point order" {
  with_server(() => {
    names: List<Text> = [
      " sol",
      "NULL",
      "Z",
      "a\"\\,",
      "sol",
      "sol ",
      "Ｓol",
      "🌞".repeat(200),
      "🌟",
    ]
    for name in names.reversed() { record(name, "Sol") }
    for limit in [1, 4, 100] {
      expect listed("limit={limit}") == names.map(name => "{name} to Sol")
    }
  })
}

// ## Orders

// Returns van2, whose order has the spelling `sol`. Both vans have reported.
fn serve_both_spellings() -> TestClient {
  (van1, van2) = (add_device("van1"), add_device("van2"))
  hand_in(van1, [order_by("Sol", "van1-1", 1, rice(10)), delivery("van1-2", 3, "van1-1", rice(10))])
  hand_in(van2, [order_by("sol", "van2-1", 2, rice(5)), delivery("van2-2", 3, "van2-1", rice(7))])
  van2
}

test "an order and its excess have the right name while the pair stands, and the same figures" {
  with_server(() => {
    _ = serve_both_spellings()
    paths: List<Text> = ["/orders/van2-1", "/excess"]
    before = paths.map(path => office().get(path).body)
    expect before.all(body => body.contains(`"customer":"sol"`))

    record("sol", "Sol")
    expect paths.map(path => office().get(path).body)
      == before.map(body => body.replace(`"sol"`, `"Sol"`))

    record("sol", "sol")
    expect paths.map(path => office().get(path).body) == before
  })
}

test "an order that's uploaded after its pair has the right name" {
  with_server(() => {
    record("sol", "Sol")
    van = add_device("van1")
    _ = upload(van, [order_by("sol", "van1-1", 1, rice(4)), order_by("SOL", "van1-2", 2, rice(1))])
    shown = van.get("/orders")
    expect shown.text_at("items.0.customer") == "Sol" and shown.int_at("items.0.lines.0.open") == 4
    expect shown.text_at("items.1.customer") == "SOL"
  })
}

test "a document stays as its driver wrote it, and can be sent again" {
  with_server(() => {
    van2 = serve_both_spellings()
    record("sol", "Sol")
    expect office().get("/documents/van2-1").text_at("customer") == "sol"
    reply = upload(van2, [order_by("sol", "van2-1", 2, rice(5))])
    expect reply.status() == 200 and reply.int_at("repeated") == 1
  })
}
