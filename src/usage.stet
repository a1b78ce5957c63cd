// What a plan knows of each machine: its latest point, and its pace.
import sql { Row }
import server/db { Tx }
import ./access { Viewer }
import ./pace { Pace, Point }
import ./self_readings { LatestEntry }

pub data Usage { read_at: Moment, pace: Pace? }

// By machine. One whose log is empty is left out.
pub type Usages = Map<Int, Usage>

// The entry that a machine's pace is measured from.
pub data Base is Row { machine_id: Int, point: Point }

pub fn load(edit tx: Tx, viewer: Viewer, machine_ids: [Int]) -> Usages {
  entries = tx.all<LatestEntry>("""
    select * from {access.latest_entries(viewer)} where machine_id = any({machine_ids})
    """)
  points = Map.of(entries, latest => {
    (latest.machine_id, Point { at: latest.entry.at, machine_hours: latest.machine_hours })
  })

  cutoffs = points.map((_, latest) => latest.at - pace.look_back)
  bases = tx.all<Base>("select * from {access.bases(viewer, points.keys(), cutoffs)}")
  Map.of(bases, base => {
    latest = points.get(base.machine_id) else panic("only these machines were asked for")
    (base.machine_id, Usage { read_at: latest.at, pace: pace.between(base.point, latest) })
  })
}
