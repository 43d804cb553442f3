// A document's date has to be from 2020 on, and at most 24 hours ahead of the server's clock.
import json
import keys
import random
import time
import server/scenarios { Reply }
import server/test_db
import ./documents { Document }
import ./samples { cancellation, delivery, goods_return, on_day, order_by, redated, rice, void }
import ./scenes {
  add_device, close_on, must_close_on, office, outcome, report, statement, test_keys, upload,
  with_server,
}

with scenarios
with Keys, keys.KeyChecks = test_keys()

const far_ahead: Str = "2062-12-02T12:00:00Z"
const long_ago: Str = "2000-01-01T12:00:00Z"

test "a batch with a date far ahead is refused whole, and is invoiced once it's corrected" {
  with_server(() => {
    van = add_device("van1")
    ordered = order_by("Sol", "van1-1", 1, rice(10))
    (delivered, returned) =
      (delivery("van1-2", 2, "van1-1", rice(10)), goods_return("van1-3", 3, "van1-2", rice(4)))
    mistaken = [ordered, redated(delivered, far_ahead), redated(returned, far_ahead)]
    expect outcome(upload(van, mistaken)) == "409 clock_ahead [2, 3]"
    expect office().get("/documents").int_at("items.size") == 0

    expect upload(van, [ordered]).status() == 200
    expect report(van, on_day(10), 3).status() == 200
    expect close_on(10).json_at("blockers.0.missing") == `[{"from":2,"to":3}]`

    expect upload(van, [delivered, returned]).status() == 200
    must_close_on(10)
    expect statement(1) == ["Sol rice: delivered 10, returned 4, matched 6, to_invoice 6"]
  })
}

test "a van whose clock has reset can neither fill a canceled order nor cancel one" {
  with_server(() => {
    (van1, van2) = (add_device("van1"), add_device("van2"))
    _ = upload(van1, [order_by("Sol", "van1-1", 1, rice(10)), cancellation("van1-2", 2, "van1-1")])
    delivered = delivery("van2-1", 3, "van1-1", rice(10))
    for document in [delivered, cancellation("van2-1", 3, "van1-1")] {
      expect outcome(upload(van2, [redated(document, long_ago)])) == "409 clock_behind [1]"
    }

    expect upload(van2, [delivered]).status() == 200
    listed = office().get("/excess")
    expect listed.int_at("items.0.undecided") == 10
    expect listed.text_at("items.0.cause") == "after_cancellation"
  })
}

fn void_at(number: Int, at: Moment) -> Document { Document { ..void("van1-{number}", 1), at } }

test "the limits are 24 hours ahead of the server's clock, and the start of 2020 in UTC" {
  with_server(() => {
    van = add_device("van1")
    expect outcome(upload(van, [void_at(1, Clock.now() + 23h)])) == "200"
    expect outcome(upload(van, [void_at(2, Clock.now() + 25h)])) == "409 clock_ahead [2]"

    body = `{"documents":[{"kind":"void","number":2,"at":"WHEN"}]}`
    for (at, expected) in [
      ("2020-01-01T00:30:00+01:00", "409 clock_behind [2]"),
      ("2019-12-31T23:59:59.999999999Z", "409 clock_behind [2]"),
      ("2020-01-01T00:00:00Z", "200"),
    ] {
      expect outcome(van.post("/documents", body.replace("WHEN", at))) == expected
    }
  })
}

test "a reused number comes first, then a date ahead, a date behind and too many missing" {
  with_server(() => {
    van = add_device("van1")
    _ = upload(van, [void("van1-1", 1)])
    (behind, wild) = (redated(void("van1-7", 1), long_ago), void("van1-1000000000", 1))
    ahead = redated(wild, far_ahead)
    expect outcome(upload(van, [behind, ahead, void("van1-1", 2)])) == "409 number_reused [1]"
    expect outcome(upload(van, [behind, ahead])) == "409 clock_ahead [1000000000]"
    expect outcome(upload(van, [behind, wild])) == "409 clock_behind [7]"
    expect upload(van, [wild]).text_at("code") == "too_many_missing"
  })
}

test "a refusal names each number once, in the batch's order, and has nothing else" {
  with_server(() => {
    van = add_device("van1")
    (nine, three) = (redated(void("van1-9", 1), long_ago), redated(void("van1-3", 1), long_ago))
    behind = upload(van, [nine, three, nine])
    reused = upload(van, [nine, three, redated(nine, "2001-01-01T12:00:00Z")])
    expect outcome(behind) == "409 clock_behind [9, 3]"
    expect outcome(reused) == "409 number_reused [9]"
    for reply in [behind, reused] {
      expect json.decode<Map<Text, json.Tree>>(reply.body).keys() == ["error", "code", "numbers"]
    }

    empty = upload(van, [])
    expect empty.status() == 200 and empty.body == `{"stored":0,"repeated":0,"held":0}`
    expect office().get("/devices").int_at("items.0.last_number") == 0
  })
}

test "a batch is stored just when its new dates are within the limits, and else leaves no trace" (
  seed: u64,
) {
  set_time_limit(120s)
  with_server(() => {
    var rng = random.new(seed), stored = List<Document>()
    van = add_device("van1")
    start_of_2020 = time.parse("2020-01-01T00:00:00Z") else panic("it's a time")
    for _ in 0..8 {
      latest = Clock.now() + 24h
      new = List.filled_by(1 + rng.below(3), i => {
        own = "van1-{stored.size + i + 1}"
        kinds = [
          order_by("Sol", own, 1, rice(1)),
          cancellation(own, 1, "van1-1"),
          delivery(own, 1, "van1-1", rice(1)),
          goods_return(own, 1, "van1-2", rice(1)),
          void(own, 1),
        ]

        // The server's clock moves on a little before it's read.
        off = 1s * rng.below(10.pow(1 + rng.below(9)))
        dates = [start_of_2020 - 1us - off, start_of_2020 + off, latest - off, latest + 1s + off]
        Document { ..kinds[rng.below(kinds.size)], at: dates[rng.below(dates.size)] }
      })

      ahead = new.filter(each => each.at > latest).map(each => each.id.number)
      behind = new.filter(each => each.at < start_of_2020).map(each => each.id.number)
      before = test_db.read_rows()
      reply = upload(van, stored + new)
      if ahead.is_empty() and behind.is_empty() {
        expect reply.int_at("stored") == new.size
        stored += new
      } else {
        (code, numbers) = if ahead.is_empty() {
          ("clock_behind", behind)
        } else {
          ("clock_ahead", ahead)
        }

        expect outcome(reply) == "409 {code} {numbers}"
        expect test_db.read_rows() == before
      }
    }
  })
}
