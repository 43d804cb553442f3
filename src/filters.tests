// A filter that's empty or misspelled is refused, since the list would have everyone's items.
import keys
import random { Rng }
import server/scenarios { Reply }
import ./samples { delivery, on_day, order_by, rice }
import ./scenes {
  add_device, must_close_on, must_decide, must_hand_in, must_retire, office, outcome, read_pages,
  test_keys, with_server,
}

with scenarios
with Keys, keys.KeyChecks = test_keys()

// Sol and Luna each have an item in statement 1 and in the draft to the 20th, and a decision.
fn serve_two_customers() {
  for (van, customer) in [("van1", "Sol"), ("van2", "Luna")] {
    must_hand_in(add_device(van), [
      order_by(customer, "{van}-1", 1, rice(10)),
      delivery("{van}-2", 2, "{van}-1", rice(5)),
      delivery("{van}-3", 12, "{van}-1", rice(6)),
    ])
    must_decide("{van}-1", "bill", 1)
  }

  must_close_on(10)
}

fn refused_field(reply: Reply) -> Text {
  expect reply.status() == 400
  reply.text_at("field")
}

fn customers_in(path: Str) -> List<Text> { read_pages(path, item => item.at("customer").text()) }

test "a statement or a draft whose filter is empty or misspelled is refused" {
  with_server(() => {
    serve_two_customers()
    for path in ["/periods/1/statement?", "/statement?ends_at={on_day(20)}&"] {
      expect refused_field(office().get("{path}customer=")) == "customer"
      expect refused_field(office().get("{path}costumer=Sol")) == "costumer"
      expect customers_in("{path}customer=Sol&limit=1") == ["Sol"]
      expect customers_in(path) == ["Luna", "Sol"]
    }

    expect refused_field(office().get("/statement?end_at={on_day(20)}")) == "end_at"
  })
}

test "so is such a list of documents or decisions" {
  with_server(() => {
    serve_two_customers()
    expect refused_field(office().get("/documents?device=")) == "device"
    expect refused_field(office().get("/documents?period=")) == "period"
    expect refused_field(office().get("/decisions?order=")) == "order"
    expect refused_field(office().get("/decisions?ordr=van1-1")) == "ordr"
  })
}

test "a bad parameter is refused after the caller is checked, and before the period is" {
  with_server(() => {
    van = add_device("van1")
    must_retire(van, 0)
    must_close_on(10)
    expect van.get("/periods/9/statement?costumer=Sol").status() == 403
    expect refused_field(office().get("/periods/9/statement?costumer=Sol")) == "costumer"
    expect office().get("/periods/9/statement?customer=Sol").status() == 404

    closed = "/statement?ends_at={on_day(10)}"
    expect refused_field(office().get("{closed}&costumer=Sol")) == "costumer"
    expect outcome(office().get("{closed}&customer=Sol")) == "409 already_closed"
    expect refused_field(office().get("/periods/1/statement?customer=Sol&customer=Luna"))
      == "customer"
  })
}

test "`after` may be empty, and the other routes ignore what they don't have" {
  with_server(() => {
    serve_two_customers()
    for path in ["/periods/1/statement", "/documents", "/decisions"] {
      expect office().get("{path}?after=").body == office().get(path).body
    }

    for path in ["/orders", "/excess", "/periods/1/waiting", "/documents/van1-1"] {
      expect office().get("{path}?customer=").body == office().get(path).body
    }
  })
}

// Each filter that some route has, with a value that leaves part of that route's list out.
const filters: List<(Text, Text)> = [
  ("customer", "Sol"),
  ("device", "van1"),
  ("period", "1"),
  ("late", "true"),
  ("order", "van1-1"),
]

// It may have a letter missing, be in capitals, or have any other character after it.
fn misspell(edit rng: Rng, name: Str, extra: Char) -> Text {
  at = rng.below(name.size)
  match rng.below(3) {
    0 => "{name[..at]}{name[at + 1..]}"
    1 => name.upper_ascii()
    else => "{name}{extra}"
  }
}

test "a parameter either narrows the list or is refused by name" (seed: u64, extra: Char) {
  set_time_limit(120s)
  routes: List<(Text, List<Text>)> = [
    ("/periods/1/statement?", ["customer"]),
    ("/statement?ends_at={on_day(20)}&", ["customer"]),
    ("/documents?", ["device", "period", "late"]),
    ("/decisions?", ["order"]),
  ]
  with_server(() => {
    var rng = random.new(seed)
    serve_two_customers()
    for (path, own) in routes {
      whole = office().get(path).int_at("items.size")
      for (filter, value) in filters {
        for name in [filter, misspell(edit rng, filter, extra)] {
          // A client may escape any letter.
          sent = if rng.below(2) == 0 {
            name.percent_encode()
          } else {
            "%{Int(name[0]).hex(2)}{name[1..].percent_encode()}"
          }

          for rest in ["", "=", "={value}"] {
            reply = office().get("{path}{sent}{rest}")
            if own.has(name) and rest.size > 1 {
              expect reply.int_at("items.size") < whole
            } else {
              expect refused_field(reply) == name
            }
          }
        }
      }
    }
  })
}
