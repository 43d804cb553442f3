// Shows the office what to invoice for a period.
import error
import sql { Row }
import server/db { Page, Tx }
import server/http
import server/owned
import server/verbs { Verbs }
import ./access { Office }
import ./closed
import ./drafts
import ./filters
import ./ids { DeviceName, DocumentId, Number }
import ./items { Item }
import ./long_work
import ./periods { WantedEnd }
import ./register { DocumentView }

pub fn add_routes(edit router: http.Router<access.Identity>) {
  router.query("GET /periods/:id/waiting", list_waiting)
  router.with(long_work.options, group => {
    group.query("GET /periods/:id/statement", show_statement)
    group.query("GET /statement", show_draft)
  })
}

fn check_closed(edit tx: Tx, period_id: Int) {
  _ = error.found(tx.one<Int>("select id from {access.periods()} where id = {period_id}"))
}

data WaitingRow is Row { device: DeviceName, number: Number }

fn list_waiting(_: Office, edit tx: Tx, id: Int, paging: owned.Wanted<100>) -> Page<DocumentView> {
  check_closed(edit tx, id)
  page =
    tx.page<WaitingRow>(access.waiting().where("period_id = {id}"), "device, number", paging.page())
  ids = page.items.map(row => DocumentId { device: row.device, number: row.number })
  Page { items: register.show_all(edit tx, ids), next: page.next }
}

type Customer = Text where not it.is_empty(), "can't be empty"
data Filter { customer: Customer? = none }
Filter is http.Query { null_is_none = false }

// `end` is read after the names are checked, so that a misspelled `ends_at` is refused by the name
// that was sent, and not as missing.
fn show_draft(
  _: Office,
  edit tx: Tx,
  request: http.Request,
  end: http.Later<WantedEnd>,
  filter: Filter,
  paging: owned.Wanted<100>,
) -> Page<Item> {
  filters.refuse_others<Filter>(request, also: filters.names<WantedEnd>)
  wanted = end.read()
  _ = periods.period_before(edit tx, wanted.ends_at)
  drafts.page(edit tx, wanted.ends_at, filter.customer, paging.page())
}

fn show_statement(
  _: Office,
  edit tx: Tx,
  request: http.Request,
  id: Int,
  filter: Filter,
  paging: owned.Wanted<100>,
) -> Page<Item> {
  filters.refuse_others<Filter>(request)
  check_closed(edit tx, id)
  closed.page(edit tx, id, filter.customer, paging.page())
}
