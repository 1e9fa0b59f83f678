import random
import ./plate { Obstacle }
import ./scoring { Outcome }

fn is_clear_with(n: Int, s: Int, lead: Int, squares: Int) -> Bool {
  Lead { compounds: n, successes: s, size: lead, squares }.is_clear()
}

// With these, L² × n × (n − 1) and 4 × s × (n − s) × Q are both 9,000.
expect is_clear_with(10, 5, 10, 90)
expect not is_clear_with(10, 5, 10, 91)
expect not is_clear_with(10, 5, -10, 90)
expect not is_clear_with(9, 4, 10, 1)
expect not is_clear_with(10, each(0, 10), 0, 90)

// The left side doesn't fit in 64 bits.
expect is_clear_with(1_536, 768, 1_536 * 1_536, 1_536 * 1_536 * 1_536)

// A generated round of 24 compounds. Those with low numbers succeed more often, and teams differ in
// how well they find them, so that many leads are clear and many aren't.
data Sample { outcomes: Outcomes, lists: List<RankedList> }

fn sample(edit rng: random.Rng) -> Sample {
  var outcomes = Outcomes(), lists = List<RankedList>()
  for number in 0..24 {
    if rng.below(10) == 0 { continue }
    is_success = number + rng.below(8) < 14
    outcomes["{number}"] = if rng.below(8) == 0 {
      :failed
    } else if is_success {
      :success
    } else {
      :miss
    }
  }

  for _ in 0..4 {
    skill = rng.below(5) - 2
    scores = List.filled_by(24, number => number * skill + rng.below(12))
    best_first = List.filled_by(24, number => number).sorted_by(number => scores[number])
    lists.push(RankedList(best_first[..4 + rng.below(21)].map(number => "{number}")))
  }

  Sample { outcomes, lists }
}

fn Sample.measured_in(self, codes: [Text]) -> List<Text> {
  codes.filter(code => @outcomes.has(code) and @outcomes[code] != :failed)
}

fn Sample.model_is_clear(self, weights: Map<Text, Int>) -> Bool {
  successes = weights.keys().filter(code => @outcomes[code] == :success)
  (n, s, lead) = (weights.size, successes.size, successes.sum(code => weights[code]))
  squares = weights.values().sum(weight => weight * weight)
  n >= 10 and lead > 0 and lead * lead * n * (n - 1) >= 4 * s * (n - s) * squares
}

// The model goes down both lists, and gives and takes each position's points.
fn Sample.model_is_ahead(self, comparison: Comparison, team: Int, rival: Int) -> Bool {
  own = comparison.placings[team] else return false
  other = comparison.placings[rival] else return false
  var weights = Map<Text, Int>()
  for (side, sign) in [(team, 1), (rival, -1)] {
    for at, code in @measured_in(@lists[side])[..comparison.depth] {
      weights.get_or_insert(code, 0) += sign * (comparison.depth - at)
    }
  }

  // L is the lead in points.
  lead = weights.keys().filter(code => @outcomes[code] == :success).sum(code => weights[code])
  expect lead == own.points - other.points
  @model_is_clear(weights)
}

test "leads between teams agree with a plain model, and never go both ways" {
  var rng = random.new(1), clear_leads = 0
  for _ in 0..500 {
    round = sample(edit rng)
    comparison = scoring.compare(round.lists, round.outcomes, 1 + rng.below(10))
    is_ahead = between_teams(round.lists, round.outcomes, comparison)
    for team in 0..4 {
      for rival in 0..4 {
        expect is_ahead[team][rival] == round.model_is_ahead(comparison, team, rival)
        expect not (is_ahead[team][rival] and is_ahead[rival][team])
        if is_ahead[team][rival] { clear_leads += 1 }
      }
    }
  }

  expect clear_leads > 500
}

// The model gives c for each compound of the top, and takes t for each control.
fn Sample.model_beats(self, list: [Text], fates: [Fate], controls: [Text]) -> Bool? {
  var above = List<Text>(), weights = Map<Text, Int>()
  for at, fate in fates {
    if fate == :left_out(:no_place) or fate == :left_out(:over_budget) { break }
    above.push(list[at])
  }

  (top, drawn) = (@measured_in(above), @measured_in(controls))
  if min(top.size, drawn.size) < 5 { return none }
  for code in top { weights.get_or_insert(code, 0) += drawn.size }
  for code in drawn { weights.get_or_insert(code, 0) -= top.size }
  @model_is_clear(weights)
}

test "leads over the controls agree with a plain model" {
  var rng = random.new(1), answers = List<Bool?>()
  for _ in 0..500 {
    round = sample(edit rng)
    controls = round.outcomes.keys().filter(_ => rng.below(2) == 0)
    for list in round.lists {
      fates = list.map(code => {
        if round.outcomes.has(code) {
          Fate.shared
        } else {
          Fate.left_out(Obstacle.all[rng.below(4)])
        }
      })

      answer = over_controls(list, fates, controls, round.outcomes)
      expect answer == round.model_beats(list, fates, controls)
      answers.push(answer)
    }
  }

  for kind in [none, some(true), some(false)] {
    expect answers.count(answer => answer == kind) > 50
  }
}

test "of two teams that guess, one is clearly ahead in about one round of twenty" {
  var rng = random.new(1), codes = List.filled_by(40, number => "{number}"), rounds_with_a_lead = 0
  for _ in 0..1_000 {
    outcomes = Map.of(
      codes,
      code => (copy code, if rng.below(3) == 0 { Outcome.success } else { Outcome.miss }),
    )
    var lists = List<RankedList>()
    for _ in 0..2 {
      rng.shuffle(edit codes)
      lists.push(RankedList(copy codes[..20]))
    }

    is_ahead = between_teams(lists, outcomes, scoring.compare(lists, outcomes, 1))
    if is_ahead[0][1] or is_ahead[1][0] { rounds_with_a_lead += 1 }
  }

  expect 25 <= rounds_with_a_lead <= 70
}
