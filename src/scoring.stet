// Crediting and comparing the teams. Nothing here is told whose turn ordered a compound, so it
// counts alike for every team that named it.
import json { Json }
import ./catalog { RankedList }
import ./measurement { Measurement, Results }
import ./round { Places, Solubility }

pub type Outcome = success | miss | failed

// The outcome of each compound in a batch, by id.
pub type Outcomes = Map<Text, Outcome>

pub fn outcome(measurement: Measurement, success_um: Solubility) -> Outcome {
  match measurement {
    :measured(solubility) => if solubility >= success_um { :success } else { :miss }
    :failed => :failed
  }
}

pub fn outcomes_of(results: Results, success_um: Solubility) -> Outcomes {
  claim every code: Text {
    match results.get(code) {
      some(:measured(solubility)) => result.get(code)
        == if solubility < success_um { :miss } else { :success }
      some(:failed) => result.get(code) == :failed
      none => not result.has(code)
    }
  }

  var found = Outcomes()
  for code, measurement in results { found[code] = outcome(measurement, success_um) }
  found
}

// What came of all the tested compounds on a list, however far down.
pub data Credit is Json { successes: Int, misses: Int, failed: Int }

pub fn credit(list: [Text], outcomes: Outcomes) -> Credit {
  Credit {
    successes: list.count(code => outcomes.get(code) == :success),
    misses: list.count(code => outcomes.get(code) == :miss),
    failed: list.count(code => outcomes.get(code) == :failed),
  }
}

// How a team did over the common depth. Teams with equal points share a rank.
pub data Placing { rank: Int, points: Int, successes: Int }

// `placings` has one for each list, which is none if the list wasn't tested deeply enough to rank.
// `depth` is 0 if none was.
pub data Comparison { depth: Size, placings: List<Placing?> }

// A list without its untested compounds and its failed measurements.
pub spec fn measured(list: [Text], outcomes: Outcomes) -> List<Text> {
  list.filter(code => outcomes.get(code) is some(:success | :miss))
}

pub spec fn measured_parts(lists: [RankedList], outcomes: Outcomes) -> List<List<Text>> {
  lists.map(list => measured(list, outcomes))
}

// Whether each measured compound of a list was a success, in the list's order.
spec fn hits_in_order(list: [Text], outcomes: Outcomes) -> [Bool] {
  last = list.last() else return []
  above = hits_in_order(list[..list.size - 1], outcomes)
  if outcomes.get(last) == :success {
    above + [true]
  } else if outcomes.get(last) == :miss {
    above + [false]
  } else {
    above
  }
}

// The successes down to each depth, added up over all the depths.
spec fn score(top: [Bool]) -> Int {
  if top.size == 0 { 0 } else { score(top[..top.size - 1]) + top.count(hit => hit) }
}

pub fn compare(lists: [RankedList], outcomes: Outcomes, min_depth: Places) -> Comparison {
  // A team is ranked if enough of its compounds were measured.
  claim result.placings.size == lists.size and every team in 0..lists.size {
    (result.placings[team] is not none) == (hits_in_order(lists[team], outcomes).size >= min_depth)
  }

  // The depth is the greatest that all of the ranked teams reach.
  claim every team in 0..lists.size {
    if result.placings[team] is not none {
      result.depth <= hits_in_order(lists[team], outcomes).size
    }
  }

  claim if result.placings.any(placing => placing is not none) {
    result.depth >= min_depth
      and any list in lists { hits_in_order(list, outcomes).size == result.depth }
  }

  // Each team is scored on its own list, down to that depth.
  claim every team in 0..lists.size {
    if result.placings[team] is some(placing) {
      top = hits_in_order(lists[team], outcomes)[..result.depth]
      placing.points == score(top) and placing.successes == top.count(hit => hit)
    }
  }

  // More points always means a better rank, and equal points the same rank.
  claim every one in result.placings {
    every other in result.placings {
      if one is some(a) and other is some(b) { (a.rank < b.rank) == (a.points > b.points) }
    }
  }

  // A team's rank is one more than the number of teams that are ahead of it.
  claim every one in result.placings {
    if one is some(own) {
      own.rank
        == 1 + result.placings.count(other => other is some(rival) and rival.points > own.points)
    }
  }

  compare_hits(lists.map(list => hits(list, outcomes)), min_depth)
}

// A failed measurement takes up no position, so the next compound moves up in its place.
fn hits(list: [Text], outcomes: Outcomes) -> List<Bool> {
  claim result == hits_in_order(list, outcomes)

  var found = List<Bool>()
  for code in list {
    match outcomes.get(code) {
      some(:success) => found.push(true)
      some(:miss) => found.push(false)
      some(:failed) | none => {}
    }
  }

  found
}

fn compare_hits(teams: [List<Bool>], min_depth: Places) -> Comparison {
  ranked = teams.filter(team => team.size >= min_depth)
  depth = ranked.map(team => team.size).min() else 0
  scores = ranked.map(team => points(team[..depth]))
  placings = teams.map(team => {
    if team.size < min_depth { return none }
    own = points(team[..depth])
    successes = team[..depth].count(is_hit => is_hit)
    some(Placing { rank: 1 + scores.count(score => score > own), points: own, successes })
  })

  Comparison { depth, placings }
}

// A list without its untested compounds, which count for nothing.
pub fn tested_part(list: RankedList, outcomes: Outcomes) -> RankedList {
  claim scores_like(result, list, outcomes)

  var tested = List<Text>()
  for at, code in list {
    invariant scores_like(tested, list[..at], outcomes)

    if outcomes.has(code) { tested.push(code) }
  }

  RankedList(tested)
}

pub spec fn scores_like(list: [Text], other: [Text], outcomes: Outcomes) -> Bool {
  hits_in_order(list, outcomes) == hits_in_order(other, outcomes)
    and measured(list, outcomes) == measured(other, outcomes)
    and credit(list, outcomes) == credit(other, outcomes)
    and every code: Text {
      if outcomes.has(code) { list.has(code) == other.has(code) }
    }
}

pub spec fn score_alike(lists: [RankedList], others: [RankedList], outcomes: Outcomes) -> Bool {
  lists.size == others.size
    and every at in 0..lists.size { scores_like(lists[at], others[at], outcomes) }
}

pub proof fn compare_alike(
  lists: [RankedList],
  others: [RankedList],
  outcomes: Outcomes,
  min_depth: Places,
) {
  require score_alike(lists, others, outcomes)

  claim if compare(lists, outcomes, min_depth) returns comparison {
    compare(others, outcomes, min_depth) returns _
      and compare(others, outcomes, min_depth) == comparison
  }

  prove lists.map(list => hits(list, outcomes)) == others.map(list => hits(list, outcomes))
}

// A success in the last position earns 1 point, the one above it 2, and so on up.
fn points(top: [Bool]) -> Int {
  claim result == score(top)

  var total = 0
  for at, is_hit in top {
    invariant total == score(top[..at]) + top[..at].count(hit => hit) * (top.size - at)

    if is_hit { total += top.size - at }
  }

  total
}

// Turning a miss into a success, or moving a success up, can only be good for a team.
pub proof fn doing_better_earns_no_less(top: [Bool], rival: [Bool]) {
  require top.size == rival.size
  require every depth in 0..=top.size {
    top[..depth].count(hit => hit) >= rival[..depth].count(hit => hit)
  }

  claim score(top) >= score(rival)

  if top.size > 0 {
    doing_better_earns_no_less(top[..top.size - 1], rival[..top.size - 1])
  }
}

// A success adds to the credit of every team that named the compound, and of no other.
pub proof fn all_who_named_it_share_the_credit(
  list: RankedList,
  before: Outcomes,
  after: Outcomes,
  code: Text,
) {
  require not before.has(code) and after.get(code) == :success
  require every other: Text { other == code or after.get(other) == before.get(other) }

  claim credit(list, after).successes
    == credit(list, before).successes + if list.has(code) { 1 } else { 0 }
}

// Successes, misses, depth, points and ranks are all as if the compound had never been tested.
pub proof fn a_failure_counts_as_neither(
  lists: [RankedList],
  before: Outcomes,
  after: Outcomes,
  code: Text,
  min_depth: Places,
) {
  require not before.has(code) and after.get(code) == :failed
  require every other: Text { other == code or after.get(other) == before.get(other) }

  claim compare(lists, after, min_depth) == compare(lists, before, min_depth)
  claim every list in lists {
    credit(list, after).successes == credit(list, before).successes
      and credit(list, after).misses == credit(list, before).misses
  }

  prove every list in lists { hits_in_order(list, after) == hits_in_order(list, before) } by {
    same_hits(list, before, after, code)
  }

  prove lists.map(list => hits(list, after)) == lists.map(list => hits(list, before))
}

proof fn same_hits(list: [Text], before: Outcomes, after: Outcomes, code: Text) {
  require not before.has(code) and after.get(code) == :failed
  require every other: Text { other == code or after.get(other) == before.get(other) }

  claim hits_in_order(list, after) == hits_in_order(list, before)
}
