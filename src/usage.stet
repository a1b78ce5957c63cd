// What a plan knows of each machine: its latest point, and its pace.
import sql { Row }
import server/db { Tx }
import ./access { Viewer }
import ./pace { Pace, Point }
import ./self_readings { LatestEntry, SelfReading }

// `unlogged_hours` are those that a self-reading adds to the log's.
pub data Latest { point: Point, self_read: Bool, unlogged_hours: Size }

// The log may have changed since `sent` was accepted, so it's judged again.
fn latest_point(last: LatestEntry, sent: SelfReading?) -> Latest {
  claim result.point.machine_hours == last.machine_hours + result.unlogged_hours
  claim if sent is some(own) and last.allows(own) {
    result.self_read and result.point.at == own.at and result.unlogged_hours == last.gain_until(own)
  } else {
    not result.self_read and result.point.at == last.entry.at and result.unlogged_hours == 0
  }

  logged = Latest {
    point: Point { at: last.entry.at, machine_hours: last.machine_hours },
    self_read: false,
    unlogged_hours: 0,
  }

  own = sent else return logged
  machine_hours = last.hours_at(own) catch _ { return logged }
  Latest {
    point: Point { at: own.at, machine_hours },
    self_read: true,
    unlogged_hours: machine_hours - last.machine_hours,
  }
}

pub data Usage { latest: Latest, pace: Pace? }

// By machine. One whose log is empty is left out.
pub type Usages = Map<Int, Usage>

data Kept is Row { machine_id: Int, sent: SelfReading }

// The entry that a machine's pace is measured from.
pub data Base is Row { machine_id: Int, point: Point }

pub fn load(edit tx: Tx, viewer: Viewer, machine_ids: [Int]) -> Usages {
  entries = tx.all<LatestEntry>("""
    select * from {access.latest_entries(viewer)} where machine_id = any({machine_ids})
    """)
  kept = tx.all<Kept>("""
    select * from {access.visible_self_readings(viewer)} where machine_id = any({machine_ids})
    """)
  sent = Map.of(kept, row => (row.machine_id, row.sent))
  points = Map.of(entries, last => (last.machine_id, latest_point(last, sent.get(last.machine_id))))

  cutoffs = points.map((_, latest) => latest.point.at - pace.look_back)
  bases = tx.all<Base>("select * from {access.bases(viewer, points.keys(), cutoffs)}")
  Map.of(bases, base => {
    latest = points.get(base.machine_id) else panic("only these machines were asked for")
    (base.machine_id, Usage { latest, pace: pace.between(base.point, latest.point) })
  })
}
