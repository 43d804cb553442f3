// Reads one page of a closed period's statement, from the lines that stating.stet stored.
import sql { Row }
import server/db { Page, PageRequest, Tx }
import ./access
import ./items { Item, Key, Part }
import ./long_work

// `position` says which of the page's keys it's under, from 0. An item may have very many orders,
// so their rows don't repeat its names.
data StoredPart is Row { position: Int, part: Part }

pub fn page(edit tx: Tx, period_id: Int, spelling: Text?, wanted: PageRequest) -> Page<Item> {
  long_work.begin(edit tx)
  (after, limit) = (items.start_of(wanted), wanted.limit)
  var lines = access.statement_lines().where("period_id = {period_id}")
  if spelling is some(name) {
    lines = lines.where("customer = {name_at_close(edit tx, period_id, name)}")
  }

  found = tx.all<Key>("""
    select distinct customer, product from {lines}
    where (customer, product) > ({after.customer}, {after.product})
    order by customer, product limit {limit + 1}
    """)
  keys = found.first_items(limit)

  // `offset 0` has each key looked up. Postgres takes a new period to be empty until it has
  // statistics for it, and might otherwise read all of it for every page.
  parts = tx.all<StoredPart>("""
    select number - 1 as position, order_id, ordered_at,
      delivered, returned, matched, billed, to_invoice, unsettled
    from unnest({keys.map(key => key.customer)}::text[], {keys.map(key => key.product)}::text[])
        with ordinality wanted (customer, product, number),
      lateral (
        select * from {lines} where customer = wanted.customer and product = wanted.product offset 0) own
    """)
    .group_by(row => row.position)

  shown = List.filled_by(keys.size, i => Item(keys[i], parts[i].map(row => row.part)))
  items.page_of(shown, has_more: found.size > limit)
}

// Today's pairs could change what a closed statement has for a customer, so they don't count.
fn name_at_close(edit tx: Tx, period_id: Int, spelling: Str) -> Text {
  pairs = access.statement_pairs().where("period_id = {period_id}")
  tx.one<Text>("select customer from {pairs} where spelling = {spelling}") else spelling
}
