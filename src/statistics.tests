import ./life { Life, Outcome }
import ./samples { SmallAge, lives_of, placebo, small_lives, treated }
import ./survival { estimate }

fn compare(group: [Life], others: [Life]) -> LogRank {
  log_rank(estimate(group), estimate(group + others))
}

test "matches the published intervals of a textbook trial" {
  intervals = confidence_intervals(estimate(treated()).filter(step => step.tally.failed > 0))
  expect intervals
      .filter_map(each => each)
      .map(each => { "{each.low.to_fixed(3)}-{each.high.to_fixed(3)}" })
      .join(" ")
    == "0.620-0.952 0.563-0.923 0.503-0.889 0.432-0.849 0.368-0.805 0.268-0.747 0.188-0.680"
}

test "matches the published log-rank test of a textbook trial" {
  (better, worse) = (compare(treated(), placebo()), compare(placebo(), treated()))
  expect better.expected_failures.to_fixed(2) == "19.25"
  expect worse.expected_failures.to_fixed(2) == "10.75"
  expect each(better, worse).p_value.map(p => p.to_fixed(7)) == "0.0000417"
}

test "equal groups don't differ, and nothing is said with no failures or no other group" {
  expect compare(treated(), treated()).p_value == 1.0
  expect compare(treated(), []).p_value is none
  expect compare(lives_of(:running, [5]), lives_of(:removed_working, [9])).p_value is none
}

test "every figure is in range" (a: List<(SmallAge, Outcome)>, b: List<(SmallAge, Outcome)>) {
  (group, others) = (small_lives(a), small_lives(b))
  steps = estimate(group)
  for i, interval in confidence_intervals(steps) {
    share = F64(steps[i].survival) / F64(survival.whole)
    if interval is some(range) { expect 0.0 <= range.low <= share <= range.high <= 1.0 }
  }

  (one, other) = (compare(group, others), compare(others, group))
  failures = F64((group + others).count(part => part.outcome is :failed))
  expect (one.expected_failures + other.expected_failures - failures).abs() < 1e-9
  if one.p_value is some(p) { expect 0.0 <= p <= 1.0 }
}
