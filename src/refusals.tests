// A refusal says what's wrong, and what the caller can do about it.
import keys
import server/scenarios { Reply }
import ./scenes {
  correct_log, correction, install_part, log_reading, on, send_self_reading, with_field,
}

with scenarios
with keys.Keys, keys.KeyChecks = scenes.test_keys()

fn expect_refusal(reply: Reply, phrases: [Str]) {
  expect reply.status() == 409
  for phrase in phrases { expect reply.text_at("error").contains(phrase) }
}

test "a true reading after a mistaken one is told to mend the log, and a customer to ask for that" {
  with_field(field => {
    ann = field.engineer
    _ = install_part(ann, on("2025-01-01"), 0)
    _ = log_reading(ann, on("2025-04-11"), 1000)
    _ = install_part(ann, on("2025-09-01"), 4000, "belt")
    expect ann.delete("/parts/2").status() == 204

    refused = log_reading(ann, on("2025-10-01"), 2700)
    expect refused.text_at("code") == "meter_runs_backward"
    expect_refusal(refused, ["2025-09-01T00:00:00.000Z", "2025-10-01T00:00:00.000Z"])
    expect_refusal(refused, ["wrong entry can be corrected or withdrawn", "meter was replaced"])

    expect ann.delete("/machines/1/log/3").status() == 204
    expect log_reading(ann, on("2025-10-01"), 2700).status() == 201
    expect ann.get("/parts/1").int_at("hours") == 2700

    too_low = send_self_reading(field.customer, on("2025-11-01"), 50)
    expect too_low.text_at("code") == "meter_runs_backward"
    expect_refusal(too_low, ["check the reading", "tell an engineer"])
  })
}

test "a correction that swaps two entries is told which time is taken, and changes nothing" {
  with_field(field => {
    ann = field.engineer
    for date in ["2025-01-10", "2025-01-20"] { _ = log_reading(ann, on(date), 7) }
    before = ann.get("/machines/1/log").body
    swapped = [correction(1, on("2025-01-20")), correction(2, on("2025-01-10"))]
    expect_refusal(correct_log(ann, swapped), [
      "the machine already has an entry at 2025-01-20T00:00:00.000Z",
    ])
    expect ann.get("/machines/1/log").body == before
  })
}

test "whichever write would run a meter backward, its sender is given each remedy that they have" {
  with_field(field => {
    ann = field.engineer
    _ = install_part(ann, day: 0, reading: 500)
    _ = scenes.replace_meter(ann, day: 10, reading: 600, new_reading: 0)
    _ = log_reading(ann, day: 20, reading: 100)
    for reply in [
      log_reading(ann, day: 30, reading: 50),
      log_reading(ann, day: 15, reading: 110),
      scenes.replace_meter(ann, day: 30, reading: 50, new_reading: 0),
      install_part(ann, day: 30, reading: 50, position: "belt"),
      scenes.add_past_part(ann, from: (20, 100), to: (30, 50), position: "belt"),
      scenes.remove_part(ann, 1, day: 30, reading: 50),
      correct_log(ann, [correction(2, reading: 400)]),
      ann.delete("/machines/1/log/2"),
    ] {
      expect reply.text_at("code") == "meter_runs_backward"
      expect_refusal(reply, ["corrected or withdrawn", "meter was replaced, log that"])
    }

    for sender in [field.customer, ann] {
      reply = send_self_reading(sender, day: 30, reading: 50)
      expect_refusal(reply, ["check the reading", "tell an engineer", "replaced", "log is wrong"])
      expect not reply.contains("log that") and not reply.contains("withdraw")
    }
  })
}

test "any two moves are refused just if one meets another entry, and then that time is given" {
  with_field(field => {
    ann = field.engineer
    for n in 0..144 {
      machine = scenes.add_machine("L-{n}")
      var days: List<Int> = [0, 1, 2]
      ids = days.map(day => log_reading(ann, day, 7, machine).int_at("id"))

      // Each move takes one of the three entries to one of four days.
      moves = [n / 12, n % 12].map(move => (move / 4, move % 4))
      reply = correct_log(ann, moves.map(((entry, day)) => correction(ids[entry], day, 7)), machine)

      var taken = List<Int>()
      for (entry, day) in moves {
        days[entry] = day
        if days.count(other => other == day) > 1 { taken.push(day) }
      }

      if taken.first() is some(day) {
        expect_refusal(reply, ["already has an entry at {scenes.start_of_day(day)}"])
      } else {
        expect reply.status() == 200
      }
    }
  })
}
