// The one transaction in which a due list, a plan or a report does all of its reading.
import error { Error }
import serving { Reads }
import server/db { Tx }

// Each of `f`'s statements sees the database as it was at one moment, and none locks a row. Long
// snapshots get a quarter of the connections at most, which leaves the rest to writes.
pub fn run<R>(f: concurrent nonsaving fn(edit Tx) -> R fails Error allowing Reads) -> R {
  var no_stream = ()
  db.long_snapshot(edit no_stream, (tx, _) => {
    // One customer has a few variants, and the next has thousands. After five uses of a statement,
    // Postgres could keep one plan for all of them, which searches the whole list for every part.
    _ = tx.one<Text?>("select set_config('plan_cache_mode', 'force_custom_plan', true)")
    f(edit tx)
  })
}
