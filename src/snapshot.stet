// The one transaction in which a due list, a plan or a report does all of its reading.
import error { Error }
import serving { Reads }
import server/db { Tx }

// Each of `f`'s statements sees the database as it was at one moment, and none locks a row. Long
// snapshots get a quarter of the connections at most, which leaves the rest to writes.
pub fn run<R>(f: concurrent nonsaving fn(edit Tx) -> R fails Error allowing Reads) -> R {
  var no_stream = ()
  db.long_snapshot(edit no_stream, (tx, _) => f(edit tx))
}
