import random
import ./plate { Obstacle }
import ./scoring { Outcome }

fn is_clear_with(n: Int, s: Int, lead: Int, squares: Int) -> Bool {
  Lead { compounds: n, successes: s, success_weight: lead, squares }.is_clear()
}

// With these, L² × n × (n − 1) and 4 × s × (n − s) × Q are both 9,000.
expect is_clear_with(10, 5, 10, 90)
expect not is_clear_with(10, 5, 10, 91)
expect not is_clear_with(10, 5, -10, 90)
expect not is_clear_with(9, 4, 10, 1)
expect not is_clear_with(10, each(0, 10), 0, 90)

// The left side doesn't fit in 64 bits.
expect is_clear_with(1_536, 768, 1_536 * 1_536, 1_536 * 1_536 * 1_536)

// A generated round of 24 compounds. Those with low numbers succeed more often, and teams differ in
// how well they find them, so that many leads are clear and many aren't.
data Sample { outcomes: Outcomes, lists: List<RankedList> }

fn sample(edit rng: random.Rng) -> Sample {
  var outcomes = Outcomes(), lists = List<RankedList>()
  for number in 0..24 {
    if rng.below(10) == 0 { continue }
    is_success = number + rng.below(8) < 14
    outcomes["{number}"] = if rng.below(8) == 0 {
      :failed
    } else if is_success {
      :success
    } else {
      :miss
    }
  }

  for _ in 0..4 {
    skill = rng.below(5) - 2
    scores = List.filled_by(24, number => number * skill + rng.below(12))
    best_first = List.filled_by(24, number => number).sorted_by(number => scores[number])
    lists.push(RankedList(best_first[..4 + rng.below(21)].map(number => "{number}")))
  }

  Sample { outcomes, lists }
}

fn Sample.measured_in(self, codes: [Text]) -> List<Text> {
  codes.filter(code => @outcomes.has(code) and @outcomes[code] != :failed)
}

fn Sample.model_is_clear(self, weights: Map<Text, Int>) -> Bool {
  successes = weights.keys().filter(code => @outcomes[code] == :success)
  (n, s, lead) = (weights.size, successes.size, successes.sum(code => weights[code]))
  squares = weights.values().sum(weight => weight * weight)
  n >= 10 and lead > 0 and lead * lead * n * (n - 1) >= 4 * s * (n - s) * squares
}

// The model goes down both lists, and gives and takes each position's points.
fn Sample.model_is_ahead(self, comparison: Comparison, team: Int, rival: Int) -> Bool {
  own = comparison.placings[team] else return false
  other = comparison.placings[rival] else return false
  var weights = Map<Text, Int>()
  for (side, sign) in [(team, 1), (rival, -1)] {
    for at, code in @measured_in(@lists[side])[..comparison.depth] {
      weights.get_or_insert(code, 0) += sign * (comparison.depth - at)
    }
  }

  // L is the lead in points.
  lead = weights.keys().filter(code => @outcomes[code] == :success).sum(code => weights[code])
  expect lead == own.points - other.points
  @model_is_clear(weights)
}

test "leads between teams agree with a plain model, and never go both ways" {
  var rng = random.new(1), clear_leads = 0
  for _ in 0..500 {
    round = sample(edit rng)
    comparison = scoring.compare(round.lists, round.outcomes, 1 + rng.below(10))
    is_ahead = Pool(round.outcomes).between_teams(round.lists, comparison)
    for team in 0..4 {
      for rival in 0..4 {
        expect is_ahead[team][rival] == round.model_is_ahead(comparison, team, rival)
        expect not (is_ahead[team][rival] and is_ahead[rival][team])
        if is_ahead[team][rival] { clear_leads += 1 }
      }
    }
  }

  expect clear_leads > 500
}

// The model gives c for each compound of the top, and takes t for each control.
fn Sample.model_beats(self, list: [Text], fates: [Fate], controls: [Text]) -> Bool? {
  var above = List<Text>(), weights = Map<Text, Int>()
  for at, fate in fates {
    if fate == :left_out(:no_place) or fate == :left_out(:over_budget) { break }
    above.push(list[at])
  }

  (top, drawn) = (@measured_in(above), @measured_in(controls))
  if min(top.size, drawn.size) < 5 { return none }
  for code in top { weights.get_or_insert(code, 0) += drawn.size }
  for code in drawn { weights.get_or_insert(code, 0) -= top.size }
  @model_is_clear(weights)
    and top.filter(code => @outcomes[code] == :success).size >= 3
    and drawn.filter(code => @outcomes[code] == :miss).size >= 3
}

test "leads over the controls agree with a plain model" {
  var rng = random.new(1), answers = List<Bool?>()
  for _ in 0..500 {
    round = sample(edit rng)
    controls = round.outcomes.keys().filter(_ => rng.below(2) == 0)
    for list in round.lists {
      fates = list.map(code => {
        if round.outcomes.has(code) {
          Fate.shared
        } else {
          Fate.left_out(Obstacle.all[rng.below(4)])
        }
      })

      answer =
        Pool(round.outcomes).over_controls(list, top_size(list, fates, round.outcomes), controls)
      expect answer == round.model_beats(list, fates, controls)
      answers.push(answer)
    }
  }

  for kind in [none, some(true), some(false)] {
    expect answers.count(answer => answer == kind) > 50
  }
}

test "of two teams that guess, one is clearly ahead in about one round of twenty" {
  var rng = random.new(1), codes = List.filled_by(40, number => "{number}"), rounds_with_a_lead = 0
  for _ in 0..1_000 {
    outcomes = Map.of(
      codes,
      code => (copy code, if rng.below(3) == 0 { Outcome.success } else { Outcome.miss }),
    )
    var lists = List<RankedList>()
    for _ in 0..2 {
      rng.shuffle(edit codes)
      lists.push(RankedList(copy codes[..20]))
    }

    is_ahead = Pool(outcomes).between_teams(lists, scoring.compare(lists, outcomes, 1))
    if is_ahead[0][1] or is_ahead[1][0] { rounds_with_a_lead += 1 }
  }

  expect 25 <= rounds_with_a_lead <= 70
}

// The chance of each number of successes among this many compounds.
fn chances(count: Size, rate: F64) -> List<F64> {
  var found: List<F64> = [1]
  for _ in 0..count {
    found = List.filled_by(found.size + 1, successes => {
      (found.get(successes) else 0) * (1 - rate) + (found.get(successes - 1) else 0) * rate
    })
  }

  found
}

// Each pair of counts of successes, in a top and in the controls, with which the top beats them.
fn winning_counts(top_size: Size, control_count: Size) -> List<(Int, Int)> {
  top = RankedList(List.filled_by(top_size, at => "top{at}"))
  controls = List.filled_by(control_count, at => "control{at}")
  var found = List<(Int, Int)>(), outcomes = Outcomes()
  for ours in 0..=top_size {
    for at, code in top {
      outcomes[code] = if at < ours { :success } else { :miss }
    }

    for theirs in 0..=control_count {
      for at, code in controls {
        outcomes[code] = if at < theirs { :success } else { :miss }
      }

      if Pool(outcomes).over_controls(top, top.size, controls) == true {
        found.push((ours, theirs))
      }
    }
  }

  found
}

// This adds up the exact chance over every outcome, so it draws nothing at random.
test "at any rate of success, luck beats the controls at most about one time in twenty" {
  (top_size, control_count) =
    each((5, 5), (5, 20), (20, 5), (10, 40), (40, 10), (40, 40), (5, 200), (200, 5))
  wins = winning_counts(top_size, control_count)
  var most: F64 = 0
  for percent in 1..100 {
    rate = F64(percent) / 100
    (in_top, in_controls) = (chances(top_size, rate), chances(control_count, rate))
    var chance: F64 = 0
    for (ours, theirs) in wins { chance += in_top[ours] * in_controls[theirs] }
    most = max(most, chance)
  }

  // Groups of one size are nearer to one in forty, and no size makes a lead impossible.
  expect 0.01 < most < if top_size == control_count { 0.03 } else { 0.05 }
}
