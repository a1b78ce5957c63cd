// Tells a customer which of their running parts have reached their suggested replacement age.
import json { Json }
import server/db
import server/http
import server/verbs { Verbs }
import ./access { Viewer }
import ./due_ages { is_due_within, limit_for, peers_of, suggested_for }
import ./due_rows { DuePart }
import ./fleet { Cohorts }
import ./inputs
import ./running_parts { RunningPart }
import ./snapshot

pub fn add_routes(edit router: http.Router<Text>) {
  router.read("GET /customers/:id/due-parts", list_due_parts)
}

// The counts keep an empty list from being taken for an all-clear.
data DueList is Json { parts: List<DuePart>, running: Int, without_suggestion: Int }

data Lookahead is http.Query { within_hours: Size? = none }

fn list_due_parts(
  viewer: Viewer,
  request: http.Request,
  id: Int,
  query: http.Later<Lookahead>,
) -> DueList {
  // All that it reads is of one moment.
  claim never uses db.Db except [db.long_snapshot, db.Tx.one, db.Tx.all]
  claim db.long_snapshot.calls.size <= 1

  within_hours = inputs.exact_query(request, query).within_hours else 0
  snapshot.run(tx => {
    running = running_parts.load(edit tx, viewer, id)
    cohorts = running_parts.load_cohorts(edit tx, viewer, running)
    var list = request.compute(() => due_list(running, cohorts, within_hours))
    due_rows.name_failures(edit tx, viewer, visit => {
      for edit row in list.parts { visit(edit row) }
    })

    list
  })
}

// Lists the parts that are due within so many running hours, the most overdue first.
fn due_list(running: [RunningPart], cohorts: Cohorts, within_hours: Size) -> DueList {
  claim every row in result.parts {
    any part in running {
      limit_for(part, cohorts) is some(limit) and row.describes(part, limit)
    }
  }

  // No customer is given an age that too few parts of the same variant have reached.
  claim every row in result.parts {
    any part in running {
      part.id == row.id and peers_of(part, row.basis).supports(row.replace_at_hours, cohorts)
    }
  }

  // Whichever group an age is from, no customer is told to run a part past the age at which its
  // like are known to miss the target.
  claim every row in result.parts {
    any part in running {
      part.id == row.id
        and not peers_of(part, :same_condition).fails_before(row.replace_at_hours, cohorts)
    }
  }

  // Nor is a part promised hours up to an age that its like contradict, however few they are.
  claim every row in result.parts {
    row.hours_left <= 0 or any part in running {
      part.id == row.id
        and not peers_of(part, :same_condition).contradicts(row.replace_at_hours, cohorts)
    }
  }

  // A part that has reached its suggested age is listed as due, whatever speaks against that age.
  claim every part in running {
    if suggested_for(part, cohorts) is some(limit) and part.age() >= limit.hours {
      any row in result.parts { row.id == part.id and row.is_due }
    }
  }

  // Each part that's due is listed once, and no other is.
  claim every id: Int {
    result.parts.count(row => row.id == id)
      == running.count(part => part.id == id and is_due_within(part, cohorts, within_hours))
  }

  claim every i in 1..result.parts.size {
    result.parts[i - 1].hours_left <= result.parts[i].hours_left
  }

  claim result.running == running.size
  claim result.without_suggestion == running.count(part => limit_for(part, cohorts) is none)

  guidance = due_ages.guidance_for(running, cohorts)
  var parts = List<DuePart>(), without_suggestion = 0
  for index, part in running {
    invariant every each in running[..index] {
      if suggested_for(each, cohorts) is some(limit) and each.age() >= limit.hours {
        any row in parts { row.id == each.id and row.is_due }
      }
    }

    if guidance[index].limit_at(part.hours()) is some(limit) {
      row = due_rows.due_part(part, limit)
      if row.hours_left <= within_hours { parts.push(row) }
    } else {
      without_suggestion += 1
    }
  }

  parts.sort_by(part => (part.hours_left, part.id))
  DueList { parts, running: running.size, without_suggestion }
}
