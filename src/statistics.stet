// How far a table can be trusted, and whether two groups really differ. These are floats, for
// people to read. No suggested age depends on them.
import json { Json }
import ./survival { Step }

// ## Confidence

pub data Interval is Json { low: F64, high: F64 }

const z_for_95_percent = 1.959963984540054

// Returns a 95% interval for each step's survival, by Greenwood's variance on the log-log scale,
// which stays between 0 and 1. There's none before the first failure, or once no part survives.
pub fn confidence_intervals(steps: [Step]) -> List<Interval?> {
  claim result.size == steps.size

  var intervals = List<Interval?>(), variance_of_log = 0.0
  for step in steps {
    if step.survival == 0 or step.survival == survival.whole {
      intervals.push(none)
      continue
    }

    (at_risk, failed) = (F64(step.tally.at_risk), F64(step.tally.failed))
    variance_of_log += failed / (at_risk * (at_risk - failed))
    share = F64(step.survival) / F64(survival.whole)
    spread = (z_for_95_percent * variance_of_log.sqrt() / -share.ln()).exp()
    intervals.push(Interval { low: share.pow(spread), high: share.pow(1.0 / spread) })
  }

  intervals
}

// ## Comparing groups

// `expected_failures` is how many the group would have had if all parts were alike. `p_value` is
// the chance of a gap this large if they were, and is none if there's nothing to compare with.
pub data LogRank { expected_failures: F64, p_value: F64? }
pub LogRank is Json { writes_null = true }

// The log-rank test of one group against the other parts. `pooled` is the table of all together.
pub fn log_rank(group: [Step], pooled: [Step]) -> LogRank {
  var expected = 0.0, variance = 0.0, next = 0
  for step in pooled {
    while next < group.size and group[next].tally.hours < step.tally.hours { next += 1 }
    if next == group.size { break }

    (at_risk, failed) = (F64(step.tally.at_risk), F64(step.tally.failed))
    share = F64(group[next].tally.at_risk) / at_risk
    expected += failed * share
    if at_risk > 1.0 {
      variance += failed * share * (1.0 - share) * (at_risk - failed) / (at_risk - 1.0)
    }
  }

  if variance == 0.0 {
    return LogRank { expected_failures: expected, p_value: none }
  }

  gap = F64(group.sum(step => step.tally.failed)) - expected
  LogRank { expected_failures: expected, p_value: (gap.abs() / (2.0 * variance).sqrt()).erfc() }
}
