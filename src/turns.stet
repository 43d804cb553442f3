// All writes take turns, across every copy of the server.
//
// Any device's upload can touch any order, and a fleet tends to come back online together. With
// serializable transactions, such uploads deadlock and are run again until they give up.
import server/db { Tx }
import server/row
import ./access

// Call this first in each change. It waits for the others, and holds them off until the commit, so
// whatever the change then reads stays true.
pub fn wait_for_turn(edit tx: Tx) {
  _ = row.required(tx.one<Int>("select id from {access.write_turn()} for update"))
}
