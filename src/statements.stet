// Shows the office what to invoice for a period.
import error
import sql { Row }
import server/db { Page, Tx }
import server/http
import server/owned
import server/verbs { Verbs }
import ./access { Office }
import ./drafts
import ./filters
import ./ids { DeviceName, DocumentId, Number }
import ./items { Item, Key, Part }
import ./long_work
import ./periods { WantedEnd }
import ./register { DocumentView }

pub fn add_routes(edit router: http.Router<access.Identity>) {
  router.query("GET /periods/:id/waiting", list_waiting)
  router.with(long_work.options, group => {
    group.query("GET /periods/:id/statement", show_statement)
    group.query("GET /statement", show_draft)
  })
}

fn check_closed(edit tx: Tx, period_id: Int) {
  _ = error.found(tx.one<Int>("select id from {access.periods()} where id = {period_id}"))
}

data WaitingRow is Row { device: DeviceName, number: Number }

fn list_waiting(_: Office, edit tx: Tx, id: Int, paging: owned.Wanted<100>) -> Page<DocumentView> {
  check_closed(edit tx, id)
  page =
    tx.page<WaitingRow>(access.waiting().where("period_id = {id}"), "device, number", paging.page())
  ids = page.items.map(row => DocumentId { device: row.device, number: row.number })
  Page { items: register.show_all(edit tx, ids), next: page.next }
}

type Customer = Text where not it.is_empty(), "can't be empty"
data Filter { customer: Customer? = none }
Filter is http.Query { null_is_none = false }

// `end` is read after the names are checked, so that a misspelled `ends_at` is refused by the name
// that was sent, and not as missing.
fn show_draft(
  _: Office,
  edit tx: Tx,
  request: http.Request,
  end: http.Later<WantedEnd>,
  filter: Filter,
  paging: owned.Wanted<100>,
) -> Page<Item> {
  filters.refuse_others<Filter>(request, also: filters.names<WantedEnd>)
  wanted = end.read()
  _ = periods.period_before(edit tx, wanted.ends_at)
  long_work.begin(edit tx)
  drafts.page(edit tx, wanted.ends_at, filter.customer, paging.page())
}

// `position` says which of the page's keys it's under, from 0. An item may have very many orders,
// so their rows don't repeat its names.
data StoredPart is Row { position: Int, part: Part }

fn show_statement(
  _: Office,
  edit tx: Tx,
  request: http.Request,
  id: Int,
  filter: Filter,
  paging: owned.Wanted<100>,
) -> Page<Item> {
  filters.refuse_others<Filter>(request)
  check_closed(edit tx, id)
  long_work.begin(edit tx)
  (after, limit) = (items.start_of(paging.page()), paging.page().limit)
  var lines = access.statement_lines().where("period_id = {id}")
  if filter.customer is some(spelling) {
    lines = lines.where("customer = {name_at_close(edit tx, id, spelling)}")
  }

  found = tx.all<Key>("""
    select distinct customer, product from {lines}
    where (customer, product) > ({after.customer}, {after.product})
    order by customer, product limit {limit + 1}
    """)
  keys = found.first_items(limit)

  // `offset 0` has each key looked up. Postgres takes a new period to be empty until it has
  // statistics for it, and might otherwise read all of it for every page.
  parts = tx.all<StoredPart>("""
    select number - 1 as position, order_id, ordered_at,
      delivered, returned, matched, billed, to_invoice, unsettled
    from unnest({keys.map(key => key.customer)}::text[], {keys.map(key => key.product)}::text[])
        with ordinality wanted (customer, product, number),
      lateral (
        select * from {lines} where customer = wanted.customer and product = wanted.product offset 0) own
    """)
    .group_by(row => row.position)

  shown = List.filled_by(keys.size, i => Item(keys[i], parts[i].map(row => row.part)))
  items.page_of(shown, has_more: found.size > limit)
}

// Today's pairs could change what a closed statement has for a customer, so they don't count.
fn name_at_close(edit tx: Tx, period_id: Int, spelling: Str) -> Text {
  pairs = access.statement_pairs().where("period_id = {period_id}")
  tx.one<Text>("select customer from {pairs} where spelling = {spelling}") else spelling
}
