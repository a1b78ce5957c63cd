import ./samples { SmallAge, lives_of }

fn as_float(share: Share) -> F64 { F64(share) / F64(whole) }

test "matches the published table of a textbook trial" {
  drops = estimate(samples.treated()).filter(step => step.tally.failed > 0)
  expect drops.map(step => step.tally.at_risk) == [21, 17, 15, 12, 11, 7, 6]
  expect drops.map(step => as_float(step.survival).to_fixed(3)).join(" ")
    == "0.857 0.807 0.753 0.690 0.627 0.538 0.448"
}

test "no parts make an empty table, and parts that never failed all survive" {
  expect estimate([]).is_empty()
  working = lives_of(:removed_working, [0, 5]) + lives_of(:running, [5, 9])
  expect estimate(working).map(step => step.survival) == [whole, whole, whole]
}

// Efron's way to the same estimate: each part has an equal weight, and one that leaves while it
// still works hands its weight on to those that are observed for longer.
fn weight_that_survives(lives: [Life], hours: Int) -> F64 {
  in_order = lives.sorted_by(part => (part.hours, part.outcome is not :failed))
  var weights = List.filled(lives.size, 1.0 / F64(lives.size)), lost = 0.0
  for i, part in in_order {
    if part.hours > hours { break }
    if part.outcome is :failed {
      lost += weights[i]
    } else {
      for later in i + 1..lives.size { weights[later] += weights[i] / F64(lives.size - i - 1) }
    }
  }

  1.0 - lost
}

test "agrees with handing each working part's weight on" (parts: List<(SmallAge, Outcome)>) {
  lives = samples.small_lives(parts)
  for step in estimate(lives) {
    expect (as_float(step.survival) - weight_that_survives(lives, step.tally.hours)).abs() < 1e-12
  }
}
