// Works out again each order whose figures were stored by earlier rules, and the statement of each
// period that closed without one.
import sql { Row }
import server/db { Tx }
import ./access
import ./collections
import ./families
import ./ids { DocumentId }
import ./long_work
import ./orders
import ./register
import ./stating { Cutoff }
import ./turns

// Call this before serving. Each batch is saved as it's done, so a start that's cut short loses
// little, and copies that start together share the work.
pub fn catch_up() {
  // Looking first keeps an ordinary start from waiting behind other copies' uploads.
  if not db.snapshot(tx => stale_orders(edit tx)).is_empty() {
    Log.line("working out the orders that an earlier version stored")
    while db.change(tx => rematch_batch(edit tx)) {}
  }

  if db.snapshot(tx => next_period(edit tx)) is not none {
    Log.line("working out the statements of the periods that an earlier version closed")
    while db.change(tx => state_period(edit tx)) {}
  }
}

// Returns false if no order was left.
fn rematch_batch(edit tx: Tx) -> Bool {
  turns.wait_for_turn(edit tx)
  long_work.begin(edit tx)
  batch = families.in_batches(edit tx, stale_orders(edit tx)).first() else return false
  stale = families.load(edit tx, register.find_all(edit tx, batch))

  // A collection only stands as far as it fits both the stored excess and today's, so it's trimmed
  // before the figures change and again afterward.
  collections.trim(edit tx, stale)
  orders.rematch(edit tx, stale)
  collections.trim(edit tx, stale)
  tx.record(())  // A change outside a route has to say that it has nothing for an audit trail.
  true
}

// As many as a batch can have.
fn stale_orders(edit tx: Tx) -> List<DocumentId> {
  tx.all<DocumentId>("""
    select id from {access.orders()} where rules_version < {orders.rules_version}
    order by rules_version, id limit {families.orders_per_batch}
    """)
}

// Returns false if every period had its statement.
fn state_period(edit tx: Tx) -> Bool {
  turns.wait_for_turn(edit tx)
  period = next_period(edit tx) else return false
  stating.write(edit tx, period.id, period.cutoff)
  tx.record(())
  true
}

data UnstatedPeriod is Row { id: Int, cutoff: Cutoff }

fn next_period(edit tx: Tx) -> UnstatedPeriod? {
  tx.one<UnstatedPeriod>("""
    select id, ends_at, closed_at as decided_until from {access.periods()}
    where not exists (select 1 from {access.statements()} where statement.period_id = period.id)
    order by id limit 1
    """)
}
