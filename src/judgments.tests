// Plays whole games against a plain model of suspicion, and compares what the player is shown. The
// letters are assembled from known counts, so the model never has to count any text.
import ./game { Game, enter }
import ./story { Story }

type Few = Int where 0 <= it <= 5
type Greeting = Int where 1 <= it <= 3

// A change to one of Norbert's letters. His drafts have no commas and no exclamation marks.
data Plan { commas: Few, exclamations: Few, greeting: Greeting, is_burned: Bool }

data Expected { amount: Text, comparison: Text, points: Int }

// The ways in which the model's reader finds that a plan differs from the ones that she remembers.
fn model_remarks(plan: Plan, remembered: [Plan]) -> List<Expected> {
  habits: List<(Text, Int, Int, List<Int>)> = [
    ("greeting number {plan.greeting}", 1, plan.greeting, remembered.map(each => each.greeting)),
    ("{plan.commas} comma", 2, plan.commas, remembered.map(each => each.commas)),
    (
      "{plan.exclamations} exclamation",
      1,
      plan.exclamations,
      remembered.map(each => each.exclamations),
    ),
  ]

  var remarks = List<Expected>()
  for (amount, allowed, count, before) in habits {
    (first, last) = (before[0], before[before.size - 1])
    distance = max(count - max(first, last), min(first, last) - count)
    if distance <= allowed { continue }
    earlier = if before.size == 1 {
      "one before had {first}"
    } else {
      "two before had {first} and {last}"
    }

    points = if distance > 2 * allowed { 2 } else { 1 }
    remarks.push(Expected { amount, comparison: "where the {earlier}.", points })
  }

  remarks
}

test "remarks and suspicion match the model, whatever is sent, burned or delayed" (
  story: Int,
  plans: [Plan; 4],
) {
  flooded = Story.new(story).flooded
  var game = Game.new(story), suspicion = 0
  var read_so_far: List<Plan> = [Plan { commas: 0, exclamations: 0, greeting: 1, is_burned: false }]
  for turn, plan in plans {
    number = 3 + 2 * turn
    reply = enter(edit game, [
      "greet {plan.greeting}",
      "1 It was duly{",".repeat(plan.commas)} read today{"!".repeat(plan.exclamations)}",
      if plan.is_burned { "burn" } else { "send" },
    ])

    var arrivals = List<Plan>(), expected = List<Expected>()
    if number != flooded { arrivals.push(plan) }
    if number == flooded + 2 { arrivals.push(plans[turn - 1]) }
    for arrival in arrivals.filter(each => not each.is_burned) {
      remarks = model_remarks(arrival, read_so_far.last_items(2))
      suspicion += remarks.sum(remark => remark.points)
      if remarks.is_empty() and 0 < suspicion < 8 { suspicion -= 1 }
      expected += remarks
      read_so_far.push(arrival)
    }

    shown = reply.split_text("\"This has ")[1..]
    expect shown.size == expected.size
    for at, remark in expected {
      expect shown[at].starts_with(remark.amount) and shown[at].contains(remark.comparison)
      expect shown[at].contains("(suspicion +{remark.points})")
    }

    expect reply.contains("suspicion {suspicion} of 8")
    expect game.is_over == (suspicion >= 8)
    if game.is_over { return }
    _ = enter(edit game, ["send"])
  }
}
