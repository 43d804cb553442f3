// Works out one page of the statement that a close would give now, from just that page's orders.
import sql { Row }
import server/db { Page, PageRequest, Tx }
import ./access
import ./families
import ./ids { DocumentId }
import ./items { Item, Key, Part }
import ./long_work
import ./spellings
import ./stating { Cutoff }

pub fn page(edit tx: Tx, end: Moment, spelling: Text?, wanted: PageRequest) -> Page<Item> {
  long_work.begin(edit tx)
  customer = spelling.map(name => spellings.right_names(edit tx, [name])[name])

  // Any number of candidates may turn out to have nothing to show, so each round takes more.
  var found = List<Item>(), after = items.start_of(wanted), count = wanted.limit + 1
  while found.size <= wanted.limit {
    candidates = find_candidates(edit tx, end, customer, after, count)
    found.append(items_among(edit tx, candidates, end))
    if candidates.size < count { break }

    after = candidates[count - 1].key
    count *= 4
  }

  has_more = found.size > wanted.limit
  found.truncate(wanted.limit)
  items.page_of(found, has_more)
}

// A customer and product that may have an item, with the orders that may be behind it.
data Candidate is Row { key: Key, order_ids: List<DocumentId> }

// A line that has had no delivery or return in any period can't be in a statement.
fn find_candidates(
  edit tx: Tx,
  end: Moment,
  customer: Text?,
  after: Key,
  count: Int,
) -> List<Candidate> {
  var orders = stating.orders_to_state(end).where("customer collate \"C\" >= {after.customer}")
  var pairs = access.pairs().where("customer >= {after.customer}")
  if customer is some(name) {
    orders = orders.where("customer collate \"C\" = {name}")
    pairs = pairs.where("customer = {name}")
  }

  // The orders that have no pair are read apart from the others, so that their index can sort them.
  // With `=` in place of `between`, Postgres would scan every order for each pair if one customer
  // had them all. Each `offset 0` keeps its subquery whole, so the lines are only read for as many
  // customers as it takes.
  tx.all<Candidate>("""
    select customer, product, array_agg(id) as order_ids
    from (
        (select id, customer collate "C" as customer from {orders}
          where not exists (select 1 from {access.pairs()} where pair.spelling = sales_order.customer)
          order by 2)
        union all
        (select spelled.id, pair.customer from {pairs}, lateral (
            select id from {stating.orders_to_state(end)}
            where sales_order.customer collate "C" between pair.spelling and pair.spelling offset 0) spelled
          order by 2)
        order by 2 offset 0) own,
      lateral (
        select product collate "C" as product from {access.order_lines()}
        where order_line.order_id = own.id and delivered + returned > 0 offset 0) moved
    where (customer, product) > ({after.customer}, {after.product})
    group by customer, product order by customer, product limit {count}
    """)
}

fn items_among(edit tx: Tx, candidates: [Candidate], end: Moment) -> List<Item> {
  var parts = Map.of(candidates, candidate => (candidate.key, List<Part>()))
  order_ids = Set.of(candidates.flat_map(candidate => candidate.order_ids)).keys()
  for batch in families.in_batches(edit tx, order_ids) {
    for line in stating.lines_of(edit tx, batch, Cutoff { ends_at: end }) {
      if edit parts.get(line.key) is some(own) { own.push(line.part) }
    }
  }

  parts.filter_map((key, own) => if own.is_empty() { none } else { some(Item(key, own)) })
}
