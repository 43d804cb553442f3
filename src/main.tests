// These tests run the real server beside an empty database, on a simulated network and clock.
import codec
import tasks
import server/access_test { Customer }
import server/scenarios { Reply, anonymous, kill, start }
import ./comparing
import ./documents { Document }
import ./samples { cancellation, delivery, goods_return, oil, on_day, order, rice }
import ./scenes { add_device, close_on, decide, office, report, test_keys, upload, with_server }

with scenarios
with Keys, KeyChecks = test_keys()

test "only the office registers a device, and each name only once" {
  with_server(() => {
    van = add_device("van1")
    expect van.post("/devices", `{"name":"van2"}`).status() == 403
    expect anonymous().post("/devices", `{"name":"van2"}`).status() == 401
    expect office().post("/devices", `{"name":"van1"}`).text_at("code") == "name_taken"
    expect office().post("/devices", `{"name":"@office"}`).status() == 400
  })
}

// ## Failures

test "whatever fails, an accepted upload is kept, and a repeated one counts once" {
  set_time_limit(120s)
  with_server(() => {
    vans = [add_device("van1"), add_device("van2")]
    batches: List<List<Document>> = [
      [order("van1-1", 1, rice(10)), delivery("van1-2", 2, "van1-1", rice(10))],
      [delivery("van2-1", 3, "van1-1", rice(6)), goods_return("van2-2", 4, "van1-2", rice(1))],
    ]
    accepted =
      simulate(() => tasks.map_index(2, i => upload(vans[i], batches[i]).end is :status(200)))

    for i, van in vans {
      repeated = upload(van, batches[i]).int_at("repeated")
      expect repeated == 2 or (repeated == 0 and not accepted[i])
      expect report(van, on_day(10), 2).json_at("missing") == "[]"
    }

    expect comparing.shown_orders() == [
      "van1-1 rice: 0 billed, 0 to collect, 5 undecided, 0 to credit",
      "van1-1 rice: 5 excess, 0 over-returned",
      "van1-1 rice: cause double_filled; van1-2 10-1 carries 0, van2-1 6-0 carries 5",
    ]
    expect close_on(10).status() == 201
  })
}

// ## Who may call what

fn with_closed_period(scene: fn()) {
  with_server(() => {
    _ = close_on(1)
    scene()
  })
}

fn set_up_device(name: Str) -> Customer {
  (van, staff) = (add_device(name), office())
  _ = upload(van, [
    order("{name}-1", 1, rice(5) + oil(5)),
    order("{name}-2", 0, rice(5)),
    delivery("{name}-3", 2, "{name}-1", rice(90)),
    delivery("{name}-4", 2, "{name}-99", rice(1)),
    delivery("{name}-5", 2, "{name}-2", rice(1)),
    goods_return("{name}-6", 3, "{name}-5", rice(9)),
    cancellation("{name}-7", 4, "{name}-2"),
    samples.void("{name}-8", 4),
  ])
  _ = report(van, on_day(20), 8)
  _ = staff.get("/documents?period=1")
  cursor = codec.base64_url(`{"customer":"Sol","product":"oil"}`)
  _ = staff.get("/periods/1/statement?customer=Sol&after={cursor}")
  _ = staff.get("/periods/1/waiting")
  _ = staff.get("/statement?ends_at={on_day(40)}&customer=Sol&after={cursor}")
  for (number, action) in [(1, "bill"), (1, "collect"), (2, "credit")] {
    _ = decide(staff, "{name} {action}", action, 1, order: "{name}-{number}")
  }

  _ = staff.get("/decisions?order={name}-1")
  _ = van.get("/orders/{name}-1")
  Customer {
    people: [van],
    staff: [staff],
    staff_only: [
      "/devices/*", "/held", "/excess", "/decisions", "/blockers", "/periods/*", "/statement",
      "/spellings", "GET /documents/*",
    ],
  }
}

// This finds each route by itself, including any that's added later.
test "each route keeps devices apart, and out of the office's work" {
  set_time_limit(5m)
  access_test.run(with_closed_period, set_up_device, [
    // Any device may read, deliver or cancel any order, and so release another's held document.
    :shared("/orders/*"),
    :shared_input("POST /documents", "order"),
    :shared_input("POST /documents", "delivery"),
    :shared_table("sales_order"),
    :shared_table("order_line"),
    :shared_table("held"),
  ])
}
