// Groups of parts for tests.
import ./life { Life, Outcome }

pub fn lives_of(outcome: Outcome, ages: [Size]) -> List<Life> {
  ages.map(hours => Life { hours, outcome })
}

// The two arms of Freireich's 1963 leukemia trial, whose tables are in most textbooks.
pub fn treated() -> List<Life> {
  lives_of(:failed, [6, 6, 6, 7, 10, 13, 16, 22, 23])
    + lives_of(:removed_working, [6, 9, 10, 11, 17, 19])
    + lives_of(:running, [20, 25, 32, 32, 34, 35])
}

pub fn placebo() -> List<Life> {
  lives_of(:failed, [1, 1, 2, 2, 3, 4, 4, 5, 5, 8, 8, 8, 8, 11, 11, 12, 12, 15, 17, 22, 23])
}

// Few ages, so that generated parts often tie.
pub type SmallAge = Int where 0 <= it <= 12

pub fn small_lives(parts: [(SmallAge, Outcome)]) -> List<Life> {
  parts.map(((hours, outcome)) => Life { hours, outcome })
}
