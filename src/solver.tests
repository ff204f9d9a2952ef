type Clock4 = Int where 0 <= it < 4
data Rule { low: Clock4, high: Clock4, margin: i8 }

// The plain version: the greatest total margin along any path between two clocks (Floyd-Warshall).
fn longest_paths(rules: [Rule]) -> List<List<Int?>> {
  var paths: List<List<Int?>> = List.filled(4, List<Int?>.filled(4, none))
  for clock in 0..4 { paths[clock][clock] = 0 }
  for rule in rules {
    paths[rule.low][rule.high] = max(paths[rule.low][rule.high] else Int(rule.margin), rule.margin)
  }

  for via in 0..4 {
    for from in 0..4 {
      for to in 0..4 {
        total = (paths[from][via] else continue) + (paths[via][to] else continue)
        paths[from][to] = max(paths[from][to] else total, total)
      }
    }
  }

  paths
}

test "a rule is refused only for a contradiction, and the rest are met" (drawn: List<Rule>) {
  var rules = Rules(4), kept = List<Rule>()
  for rule in drawn {
    paths = longest_paths(kept + [rule])
    is_possible = [0, 1, 2, 3].all(clock => paths[clock][clock] == 0)
    expect rules.try_add(rule.low, rule.high, 1ms * rule.margin) == is_possible
    if is_possible { kept.push(rule) }
  }

  choices = rules.solve()
  expect choices[0].adjustment == 0s
  for rule in kept {
    expect choices[rule.high].adjustment - choices[rule.low].adjustment >= 1ms * rule.margin
  }

  paths = longest_paths(kept)
  for clock, choice in choices {
    expect choice.limits.least == paths[0][clock].map(ms => 1ms * ms)
    expect choice.limits.most == paths[clock][0].map(ms => -1ms * ms)

    // An adjustment could be no nearer to zero, unless another one moved too.
    is_tight = (kept.filter(rule => rule.low != rule.high)).any(rule => {
      holds_it = if choice.adjustment > 0s { rule.high == clock } else { rule.low == clock }
      holds_it and choices[rule.high].adjustment - choices[rule.low].adjustment == 1ms * rule.margin
    })

    expect choice.adjustment == 0s or is_tight
  }
}

test "nothing moves if the rules already hold" (drawn: List<Rule>) {
  var rules = Rules(4)
  for rule in drawn {
    expect rules.try_add(rule.low, rule.high, -1ms * Int(rule.margin).abs())
  }

  expect rules.solve().all(choice => choice.adjustment == 0s)
}

test "adjustments can't add up to more than clocks can differ by" {
  var rules = Rules(3)
  expect rules.try_add(0, 1, widest_difference)
  expect not rules.try_add(1, 2, 1us)
}

// `slack` is how much time really passed between the two events that a rule is about.
data Sighting { low: Clock4, high: Clock4, slack: u8 }

test "if the rules show which one clock is wrong, no other is moved" (
  sightings: List<Sighting>,
  wrong: Clock4,
  error: i8,
) {
  errors = List.filled_by(4, clock => if clock == wrong and clock != 0 { 4ms * error } else { 0s })
  var rules = Rules(4)
  for seen in sightings {
    margin = errors[seen.low] - errors[seen.high] - 1ms * seen.slack
    expect rules.try_add(seen.low, seen.high, margin)
  }

  choices = rules.solve()
  if (choices[wrong].limits.least else 0s) > 0s or (choices[wrong].limits.most else 0s) < 0s {
    for clock, choice in choices { expect (choice.adjustment != 0s) == (clock == wrong) }
  }
}
