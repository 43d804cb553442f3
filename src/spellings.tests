// The ticket's cases are here, dated February 2027 like the other tests.
import keys
import tasks
import server/db { Db }
import server/scenarios
import server/test_db
import ./main { with_server }
import ./scenes { add_device, office, spell, test_keys }
import ./statements { read_pages }

with scenarios
with Keys, keys.KeyChecks = test_keys()

pub fn listed(query: Str = "") -> List<Text> {
  read_pages("/spellings?{query}", pair => {
    "{pair.at("spelling").text()} to {pair.at("customer").text()}"
  })
}

pub fn record(spelling: Str, customer: Str) { expect spell(spelling, customer).status() == 200 }

// ## The list

test "a pair is recorded once, and can be replaced or removed" {
  with_server(() => {
    for _ in 0..2 {
      reply = spell("sol", "Sol")
      expect reply.status() == 200 and reply.body == `{"spelling":"sol","customer":"Sol"}`
    }

    expect office().get("/spellings").body == `{"items":[{"spelling":"sol","customer":"Sol"}]}`
    record("sol", "Luna")
    expect listed() == ["sol to Luna"]

    reply = spell("sol", "sol")
    expect reply.status() == 200 and reply.body == `{"spelling":"sol","customer":"sol"}`
    expect listed() == []
  })
}

test "a pair that would make a chain is refused" {
  with_server(() => {
    record("sol", "Sol")
    for (spelling, customer) in [("SOL", "sol"), ("Sol", "Bodega Sol"), ("Sol", "sol")] {
      reply = spell(spelling, customer)
      expect reply.status() == 409 and reply.text_at("code") == "chained"
    }

    record("Sol", "Sol")
    expect listed() == ["sol to Sol"]
    record("SOL", "Sol")
    expect spell("sol", "SOL").text_at("code") == "chained"
    expect listed() == ["SOL to Sol", "sol to Sol"]
  })
}

test "of two pairs that would make a chain and are sent at once, one is refused" {
  with_server(() => {
    sent = [("SOL", "sol"), ("sol", "Sol")]
    statuses =
      simulate(only: [], () => tasks.map_index(2, i => spell(sent[i].0, sent[i].1).status()))
    expect statuses.sorted() == [200, 409]
    expect listed() == [if statuses[0] == 200 { "SOL to sol" } else { "sol to Sol" }]
  })
}

test "the database refuses a name that's both a spelling and a customer" {
  with_server(() => {
    record("sol", "Sol")
    record("luna", "Luna")
    with db.Pool = db.new_pool(), Db = test_db.of_scene() {
      expect db.execute("insert into pair values ('SOL', 'sol')") fails error.Error { .. }
      expect db.execute("insert into pair values ('Sol', 'Bodega')") fails error.Error { .. }
      expect db.execute("insert into pair values ('Mar', 'Mar')") fails error.Error { .. }
      expect db.execute(
        "update pair set customer = 'sol' where spelling = 'luna'"
      ) fails error.Error { .. }
      expect db.execute("insert into pair values ('SOL', 'Sol')") succeeds
    }
  })
}

test "a pair needs two valid names, and the office's token" {
  with_server(() => {
    invalid: List<Text> = ["", "a".repeat(201), "S\0l"]
    for name in invalid {
      expect spell(name, "Sol").status() == 400 and spell("sol", name).status() == 400
      expect spell(name, name).status() == 400
    }

    van = add_device("van1")
    expect van.post("/spellings", `{"spelling":"sol","customer":"Sol"}`).status() == 403
    expect van.get("/spellings").status() == 403
    expect listed() == []
  })
}

test "pages of any size have every pair once, in code point order" {
  with_server(() => {
    names: List<Text> = [
      " sol",
      "NULL",
      "Z",
      "a\"\\,",
      "sol",
      "sol ",
      "Ｓol",
      "🌞".repeat(200),
      "🌟",
    ]
    for name in names.reversed() { record(name, "Sol") }
    for limit in [1, 4, 100] {
      expect listed("limit={limit}") == names.map(name => "{name} to Sol")
    }
  })
}
