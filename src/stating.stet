// Works out a statement's lines, and stores them with its waiting list and the pairs of spellings
// as its period closes.
import sql { Row }
import server/db { Tx }
import ./access
import ./documents { Product }
import ./families { Family }
import ./ids { DocumentId }
import ./invoicing { Stated }
import ./items { Key, Part }
import ./long_work
import ./spellings

pub data Line is Row { key: Key, part: Part }

// What counts: the documents of the periods up to `ends_at`, and the decisions that were recorded
// before `decided_until`, or all of them if that's none.
pub data Cutoff is Row { ends_at: Moment, decided_until: Moment? = none }

data NetBills is Row { order_id: DocumentId, product: Product, quantity: Int }
data StatedLine is Row { order_id: DocumentId, product: Product, stated: Stated }

// What the next statement says of one batch of orders. The earlier totals are found by order, so it
// makes no difference which name they were invoiced under.
pub fn lines_of(edit tx: Tx, batch: [DocumentId], cutoff: Cutoff) -> List<Line> {
  bills = tx.all<NetBills>("""
    select order_id, product,
      sum(case action when 'bill' then quantity when 'credit' then -quantity else 0 end)::bigint as quantity
    from {access.decisions_to_count()}
    where order_id = any({batch}) and (decided_at >= {cutoff.decided_until}) is not true
    group by order_id, product
    """)
    .group_by(row => row.order_id)
  earlier = tx.all<StatedLine>("""
    select order_id, product, sum(delivered)::bigint as delivered, sum(returned)::bigint as returned,
      sum(matched)::bigint as matched, sum(billed)::bigint as billed
    from {access.statement_lines()} where order_id = any({batch}) group by order_id, product
    """)
    .group_by(row => row.order_id)

  loaded = families.load_until(edit tx, batch, cutoff.ends_at)
  names = spellings.right_names(edit tx, loaded.map(written_name))

  var lines = List<Line>()
  for family in loaded {
    (order_id, ordered_at) = (family.order.id, family.order.at)
    customer = names[written_name(family)]
    stated = invoicing.state_order(
      family.members,
      Map.of(bills.get(order_id) else [], row => (row.product, row.quantity)),
      Map.of(earlier.get(order_id) else [], row => (row.product, row.stated)),
    )
    for product, amounts in stated {
      lines.push(Line {
        key: Key { customer, product },
        part: Part { order_id, ordered_at, amounts },
      })
    }
  }

  lines
}

fn written_name(family: Family) -> Text {
  :order(order) = family.order.content else panic("a family's order is an order")
  order.customer
}

// No other order can have a line in the next statement.
pub fn orders_to_state(end: Moment) -> sql.Writable<access.Orders, sql.Everyone> {
  access.orders().where("needs_statement and written_at < {end}")
}

data NewLine is Row { period_id: Int, line: Line }

// One order may have any number of products.
const lines_per_insert = 10_000

// The earlier periods have to have their statements already.
pub fn write(edit tx: Tx, period_id: Int, cutoff: Cutoff) {
  long_work.begin(edit tx)
  order_ids = tx.all<DocumentId>("select id from {orders_to_state(cutoff.ends_at)}")
  var unsettled = Set<DocumentId>()
  for batch in families.in_batches(edit tx, order_ids) {
    lines = lines_of(edit tx, batch, cutoff)
    for line in lines {
      if line.part.amounts.unsettled != 0 { unsettled.add(line.part.order_id) }
    }

    for chunk in lines.chunks(lines_per_insert) {
      _ = tx.insert_all(access.statement_lines(), chunk.map(line => NewLine { period_id, line }))
    }
  }

  mark_stated(edit tx, order_ids.filter(id => not unsettled.has(id)), cutoff)
  write_waiting(edit tx, period_id, cutoff.ends_at)
  tx.execute("""
    insert into {access.statement_pairs()} (period_id, spelling, customer)
    select {period_id}::bigint, spelling, customer from {access.pairs()}
    """)
  tx.execute("insert into {access.statements()} (period_id) values ({period_id})")
}

// An order goes on needing a statement if it has a document or a decision that didn't count yet.
fn mark_stated(edit tx: Tx, settled: [DocumentId], cutoff: Cutoff) {
  _ = tx.execute_and_count("""
    update {access.orders()} set needs_statement = false
    where id = any({settled}) and {cutoff.ends_at} > greatest(
      (select own.booked_at from {access.documents()} own where own.id = sales_order.id),
      (select max(greatest(
          note.booked_at,
          (select max(back.booked_at) from {access.documents()} back where back.source = note.id)))
        from {access.documents()} note where note.source = sales_order.id))
      and ({cutoff.decided_until} <= (
        select max(decision.decided_at) from {access.decisions_to_count()}
        where decision.order_id = sales_order.id)) is not true
    """)
}

// Lists the deliveries and returns that don't lead back to an order among the documents that count.
// One that counted in an earlier period still does, so only the others are looked at.
fn write_waiting(edit tx: Tx, period_id: Int, end: Moment) {
  start = tx.one<Moment>("select ends_at from {access.periods()} where id = {period_id - 1}")
  _ = tx.execute_and_count("""
    insert into {access.waiting()} (period_id, device, number)
    select {period_id}::bigint, own.device, own.number
    from (
      select device, number, kind, source from {access.documents()}
      where booked_at < {end} and (booked_at < {start}) is not true
      union all
      select device, number, kind, source from {access.waiting()} earlier
        join {access.documents()} using (device, number)
      where earlier.period_id = {period_id - 1}) own
    where own.kind in ('delivery', 'return') and 'order' is distinct from (
      select origin.kind from {access.documents()} origin
      where origin.booked_at < {end} and origin.id = case own.kind when 'delivery' then own.source else (
        select note.source from {access.documents()} note
        where note.booked_at < {end} and note.id = own.source and note.kind = 'delivery') end)
    """)
}
