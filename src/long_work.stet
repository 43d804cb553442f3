// A statement may have hundreds of thousands of lines, so working on one gets higher limits.
import server/db { Tx }
import server/http

pub const options = http.Options { time_limit: 30m, cpu: 60s, memory: 1 << 30 }

// A function that does such work calls this itself, and leaves nothing to its caller.
//
// It lets the transaction sit idle for as long as `options` lets its request compute, and keeps its
// speed from depending on the tables' statistics:
// - The work looks rows up by the thousand, and Postgres would scan a whole table for each lookup
//   if that was small when it last looked, or had only one or two different keys.
// - A plan that it had kept from another transaction might still do so.
// - Compiling a statement that it expects to be slow takes ten times as long as running it.
pub fn begin(edit tx: Tx) {
  _ = tx.one<Text>("""
    select set_config('idle_in_transaction_session_timeout', '60s', true)
      || set_config('enable_seqscan', 'off', true)
      || set_config('plan_cache_mode', 'force_custom_plan', true)
      || set_config('jit', 'off', true)
    """)
}
