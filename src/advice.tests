import ./samples { lives_of }

const usual = Policy { target_survival: 0.9, min_at_risk: 10 }

fn advice_for(failed: [Size], running: [Size]) -> Advice {
  assess(lives_of(:failed, failed) + lives_of(:running, running), usual).advice
}

test "the suggested age is the first with less than the target surviving" {
  expect advice_for([100, 200, 300], List.filled(17, 900)) == :replace_at(300)
}

test "a survival of exactly the target is on target, however the steps round" {
  tenth = each(1..60)
  failed: List<Size> = List.filled_by(tenth, i => i + 1)
  expect advice_for(failed, List.filled(9 * tenth, 900)) is :lasts_beyond(_)
}

test "no age is suggested once too few parts remain" {
  expect advice_for([500, 500], List.filled(8, 500)) == :replace_at(500)
  expect advice_for([500, 500], List.filled(7, 500) + [499]) == :lasts_beyond(499)
  expect advice_for([500, 500], List.filled(7, 500)) == :too_few_parts
  expect advice_for([], []) == :too_few_parts
}

test "a group lasts beyond the last age with enough parts, which rules out an earlier fallback" {
  own = advice_for([], [100, 300] + List.filled(9, 600) + [900])
  expect own == :lasts_beyond(600)
  expect limit(own, :replace_at(500)) is none
}

test "parts that keep going push the age out" {
  failed: List<Size> = List.filled_by(12, i => (i + 1) * 100)
  expect advice_for(failed, []) == :replace_at(200)
  expect advice_for(failed, List.filled(88, 5000)) == :replace_at(1100)
}

test "precautionary replacements alone never bring an age" {
  expect assess(lives_of(:removed_working, List.filled(50, 800)), usual).advice
    == :lasts_beyond(800)
}

test "parts that are dead on arrival don't make every new part due" {
  expect advice_for([0, 0], List.filled(10, 900)) == :fails_when_new
}

test "a part takes its own condition's age, or else one that its condition doesn't contradict" {
  wider: Advice = :replace_at(500)
  expect limit(:replace_at(900), wider) == Limit { hours: 900, basis: :same_condition }
  expect limit(each(:too_few_parts, :lasts_beyond(499)), wider)
    == Limit { hours: 500, basis: :all_conditions }
  expect limit(each(:lasts_beyond(500), :fails_when_new), wider) is none
  expect limit(:too_few_parts, :lasts_beyond(500)) is none
}

fn contradiction_for(failed: [Size], running: [Size]) -> Size? {
  lives = lives_of(:failed, failed) + lives_of(:running, running)
  contradiction_age(lives, survival.estimate(lives), usual)
}

test "parts contradict the ages after both their second failure and their first missed target" {
  expect contradiction_for([700, 100, 300], []) == 300
  expect contradiction_for([700, 100, 300], List.filled(17, 900)) == 700
  expect contradiction_for([0, 0], [50]) == 0
  expect contradiction_for([100, 300], List.filled(18, 900)) is none
  expect contradiction_for([100], [50, 900]) is none
  expect contradiction_for([], []) is none
}
