// Crediting and comparing the teams. Nothing here is told whose turn ordered a compound, so it
// counts alike for every team that named it.
import ./catalog { RankedList }
import ./measurement { Measurement, Results }
import ./round { Places, Solubility }

pub type Outcome = success | miss | failed

// The outcome of each compound in a batch, by id.
pub type Outcomes = Map<Text, Outcome>

pub fn outcome(measurement: Measurement, success_um: Solubility) -> Outcome {
  match measurement {
    :measured(solubility) => if solubility >= success_um { :success } else { :miss }
    :failed => :failed
  }
}

pub fn outcomes_of(results: Results, success_um: Solubility) -> Outcomes {
  var found = Outcomes()
  for code, measurement in results { found[code] = outcome(measurement, success_um) }
  found
}

// What came of all the tested compounds on a list, however far down.
pub data Credit { successes: Int, misses: Int, failed: Int }

pub fn credit(list: [Text], outcomes: Outcomes) -> Credit {
  Credit {
    successes: list.count(code => outcomes.get(code) == :success),
    misses: list.count(code => outcomes.get(code) == :miss),
    failed: list.count(code => outcomes.get(code) == :failed),
  }
}

// How a team did over the common depth. Teams with equal points share a rank.
pub data Placing { rank: Int, points: Int, successes: Int }

// `placings` has one for each list, which is none if the list wasn't tested deeply enough to rank.
// `depth` is 0 if none was.
pub data Comparison { depth: Size, placings: List<Placing?> }

pub fn compare(lists: [RankedList], outcomes: Outcomes, min_depth: Places) -> Comparison {
  compare_hits(lists.map(list => hits(list, outcomes)), min_depth)
}

// Whether each measured compound of a list was a success, from the top down. A failed measurement
// takes up no position, so the next compound moves up in its place.
fn hits(list: [Text], outcomes: Outcomes) -> List<Bool> {
  list.filter_map(code => match outcomes.get(code) {
    some(:success) => true
    some(:miss) => false
    some(:failed) | none => none
  })
}

fn compare_hits(teams: [List<Bool>], min_depth: Places) -> Comparison {
  ranked = teams.filter(team => team.size >= min_depth)
  depth = ranked.map(team => team.size).min() else 0
  scores = ranked.map(team => points(team[..depth]))
  placings = teams.map(team => {
    if team.size < min_depth { return none }
    own = points(team[..depth])
    successes = team[..depth].count(is_hit => is_hit)
    some(Placing { rank: 1 + scores.count(score => score > own), points: own, successes })
  })

  Comparison { depth, placings }
}

// A success in the last position earns 1 point, the one above it 2, and so on up.
fn points(top: [Bool]) -> Int {
  var total = 0
  for at, is_hit in top {
    if is_hit { total += top.size - at }
  }

  total
}
