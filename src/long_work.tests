// A statement takes none of a test's time, so these tests count the rows that Postgres reads.
import keys
import random { Rng }
import server/db { Db }
import server/scenarios
import server/test_db
import ./documents { Document }
import ./drafts
import ./samples { delivery, goods_return, on_day, order_by, rice }
import ./scenes { add_device, report, rows_read_by, test_keys, upload, with_server }
import ./stating { Cutoff }

with scenarios
with Keys, keys.KeyChecks = test_keys()
with Db = test_db.of_scene()

// Adds `count` documents. They're spread over one, two or many orders, which may never arrive, and
// none, some or nearly all of them are returns.
fn add_documents(edit rng: Rng, edit written: List<Document>, count: Int, day: Int) {
  (start, orders) = (written.size, [1, 2, count / 2][rng.below(3)])
  deliveries = [1, max(count / 4, 1), count][rng.below(3)]
  missing = if rng.below(4) == 0 { "ghost" } else { "van1" }
  for i in 0..count {
    own = "van1-{start + i + 1}"
    written.push(
      if i < orders {
        order_by("Shop {i}", own, day, rice(100))
      } else if i < orders + deliveries {
        delivery(own, day, "{missing}-{start + i % orders + 1}", rice(1))
      } else {
        goods_return(own, day, "van1-{start + orders + i % deliveries + 1}", rice(1))
      }
    )
  }
}

test "a draft and a close read each document a few times, whatever Postgres's statistics say" (
  seed: u64,
) {
  set_time_limit(120s)
  with_server(() => {
    var rng = random.new(seed), written = List<Document>()
    van = add_device("van1")
    for id in 1..=2 {
      for _ in 0..2 {
        sent = written.size
        add_documents(edit rng, edit written, [4, 60, 400][rng.below(3)], day: 10 * id - 5)
        expect upload(van, written[sent..]).status() == 200
        if rng.below(2) == 0 { _ = db.execute("analyze") }
      }

      (start, end) = (if id == 1 { none } else { some(on_day(10)) }, on_day(10 * id))
      expect report(van, end, written.size).status() == 200
      most = 20 * written.size
      expect rows_read_by(tx => {
        _ = drafts.page(edit tx, end, none, db.PageRequest { limit: 100 })
      }) <= most

      expect rows_read_by(tx => {
        tx.execute("insert into period (id, starts_at, ends_at) values ({id}, {start}, {end})")
        stating.write(edit tx, id, Cutoff { ends_at: end })
      }) <= most
    }
  })
}
