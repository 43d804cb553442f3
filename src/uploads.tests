import keys
import tasks
import server/scenarios { anonymous }
import ./samples { delivery, order, rice, void }
import ./scenes { add_device, office, test_keys, with_server }

with scenarios
with Keys, keys.KeyChecks = test_keys()

test "a document is stored once, however often it's sent" {
  with_server(() => {
    van = add_device("van1")
    note = delivery("van1-2", 3, "desk-1", rice(4))
    expect scenes.upload(van, [note, note]).body == `{"stored":1,"repeated":1,"held":1}`
    expect scenes.upload(van, [void("van1-1", 2), note]).body
      == `{"stored":1,"repeated":1,"held":0}`

    shown = office().get("/documents/van1-2")
    expect shown.text_at("signed_by") == "Yanet" and shown.int_at("lines.0.quantity") == 4
    expect office().get("/documents?device=van1").text_at("items.1.id") == "van1-2"
    expect office().get("/documents?device=van2").int_at("items.size") == 0
    expect office().get("/documents/van1-3").status() == 404
  })
}

test "a batch that reuses a number is refused whole" {
  with_server(() => {
    van = add_device("van1")
    _ = scenes.upload(van, [order("van1-1", 1, rice(4))])
    reply = scenes.upload(van, [
      order("van1-1", 1, rice(5)),
      void("van1-2", 1),
      void("van1-3", 1),
      void("van1-3", 2),
    ])
    expect reply.status() == 409 and reply.json_at("numbers") == "[1,3]"
    expect office().get("/documents").int_at("items.size") == 1
    expect office().get("/documents/van1-1").int_at("lines.0.quantity") == 4
  })
}

test "of two documents sent at once under one number, only one is stored" {
  with_server(() => {
    van = add_device("van1")
    statuses =
      tasks.map_index(2, i => scenes.upload(van, [order("van1-1", 1, rice(i + 1))]).status())
    expect statuses.sorted() == [200, 409]
  })
}

test "a repeat is recognized however its date is written" {
  with_server(() => {
    van = add_device("van1")
    times = [
      "2027-02-01T08:00:00.123456789-05:00",
      "2020-01-01T00:00:00Z",
      "2020-01-01T14:00:00+14:00",
      "2027-02-28T23:59:59.999999-12:00",
    ]
    for index, at in times {
      body = `{"documents":[{"kind":"void","number":` + "{index + 1}" + `,"at":"` + at + `"}]}`
      expect van.post("/documents", body).int_at("stored") == 1
      expect van.post("/documents", body).int_at("repeated") == 1
    }

    expect office().get("/documents").int_at("items.size") == 4
  })
}

test "a device writes only under its own name, and the office under none" {
  with_server(() => {
    (van1, van2) = (add_device("van1"), add_device("van2"))
    _ = scenes.upload(van2, [void("van1-1", 1)])
    expect office().get("/documents").text_at("items.0.id") == "van2-1"
    expect van1.get("/documents/van2-1").status() == 403
    expect scenes.upload(office(), [void("van1-1", 1)]).status() == 403
    expect scenes.upload(anonymous(), [void("van1-1", 1)]).status() == 401
  })
}

test "a batch with a value that Postgres can't store is refused whole, and told which it is" {
  (at, customer, product) =
    each(("2027", "Sol", `rice\u0000`), ("2027", `Sol\u0000`, "rice"), ("-009000", "Sol", "rice"))
  with_server(() => {
    good = `{"number":1,"at":"2027-02-01T00:00:00Z","kind":"void"}`
    bad = `{"number":2,"at":"AT-02-01T00:00:00Z","kind":"order","customer":"WHO","lines":[{"product":"WHAT","quantity":1}]}`
      .replace("AT-", "{at}-")
      .replace("WHO", customer)
      .replace("WHAT", product)
    reply = add_device("van1").post("/documents", `{"documents":[` + "{good},{bad}" + "]}")
    expect reply.status() == 400 and reply.text_at("field") == "documents[1]"
    expect office().get("/documents").int_at("items.size") == 0
  })
}

const start_of_2020 = Moment.from_seconds(1_577_836_800)

// Nearly all Moments are outside the limits on dates, so `is_recent` brings one inside them.
test "any document that an upload's types and dates allow is stored, and reads back the same" (
  any_time: Moment,
  is_recent: Bool,
  in_name: Char,
  in_product: Char,
  is_order: Bool,
) {
  set_time_limit(120s)
  within_limits = start_of_2020 + 1us * any_time.micros().floor_mod((24h * 2600).micros())
  at = if is_recent { within_limits } else { any_time }
  (name, line) = ("Sol{in_name}", documents.Line { product: "rice{in_product}", quantity: 1 })
  common = json.object().put("number", 1).put("at", at).put("lines", List.filled(1, line))
  sent = if is_order {
    common.put("kind", "order").put("customer", name).finish()
  } else {
    common.put("kind", "delivery").put("order", "van1-9").put("signed_by", name).finish()
  }

  with_server(() => {
    (van, body) = (add_device("van1"), `{"documents":[` + sent + "]}")
    reply = van.post("/documents", body)
    if json.try_decode<Upload>(sent) is none {
      expect reply.status() == 400 and reply.text_at("field") == "documents[0]"
    } else if at > Clock.now() + 24h {
      expect reply.text_at("code") == "clock_ahead"
    } else if at < start_of_2020 {
      expect reply.text_at("code") == "clock_behind"
    } else {
      expect reply.status() == 200 and van.post("/documents", body).int_at("repeated") == 1
    }
  })
}

test "an upload may take minutes on a slow link" {
  with_server(() => {
    van = add_device("van1").with_slow_body(3m).with_timeout(10m)
    expect scenes.upload(van, [order("van1-1", 1, rice(4))]).status() == 200
  })
}
