// A statement may have hundreds of thousands of lines, so working on one gets higher limits.
import server/db { Tx }
import server/http

pub const options = http.Options { time_limit: 30m, cpu: 60s, memory: 1 << 30 }

// Lets the transaction sit idle for as long as `options` lets its request compute. It also stops
// Postgres from compiling statements, which takes ten times as long as running them if the tables
// have no statistics yet.
pub fn begin(edit tx: Tx) {
  _ = tx.one<Text>("""
    select set_config('idle_in_transaction_session_timeout', '60s', true) || set_config('jit', 'off', true)
    """)
}
