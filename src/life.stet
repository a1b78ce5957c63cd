// How long one part has been observed, and how that ended.
import json { Json }
import sql { Row }

// Why a part was taken out. `other` is for a working part that went in a rebuild, or was scrapped
// with its machine.
pub type Reason = failure | precaution | other
pub Reason is Json
pub Reason is Row

pub type Outcome = failed | removed_working | running
pub Outcome is Json

pub data Life { hours: Size, outcome: Outcome }

// A part's place in its machine's hours.
pub data Span { installed_hours: Int, removed_hours: Int?, removal_reason: Reason? }
pub Span is Row

// A running part has been observed until its machine's latest reading, which is `machine_hours`.
pub fn Span.life(self, machine_hours: Int) -> Life {
  claim (result.outcome is :failed) == (@removal_reason == some(Reason.failure))
  claim (result.outcome is :running) == (@removal_reason is none)
  claim result.hours == (@removed_hours else machine_hours) - @installed_hours

  hours = Size.of((@removed_hours else machine_hours) - @installed_hours)
    else panic("a machine's hours never fall, and a part is removed after it's installed")

  Life { hours, outcome: outcome_of(@removal_reason) }
}

fn outcome_of(reason: Reason?) -> Outcome {
  match reason else return :running {
    :failure => :failed
    :precaution | :other => :removed_working
  }
}
