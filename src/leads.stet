// Whether a lead is more than chance. A comparison gives whole weights to some measured compounds,
// and asks whether the successes' weights are two standard errors above what luck would give.
part clear_leads

import ./catalog { RankedList }
import ./draft { Fate }
import ./scoring { Comparison, measured, measured_parts, Outcomes }

const min_compounds = 10
const min_group = 5  // A top and the controls are compared only if each has this many compounds.

// The n, s, L and Q of README.md.
data Lead { compounds: Int = 0, successes: Int = 0, size: Int = 0, squares: Int = 0 }

fn Lead.add(edit self, weight: Int, is_success: Bool) {
  @compounds += 1
  @squares += weight * weight
  if is_success {
    @successes += 1
    @size += weight
  }
}

fn Lead.is_clear(self) -> Bool {
  (n, s, lead) = (i128(@compounds), i128(@successes), i128(@size))
  n >= min_compounds and lead > 0 and lead * lead * n * (n - 1) >= 4 * s * (n - s) * i128(@squares)
}

// `result[team][rival]` is whether both are ranked, and the team is clearly ahead.
pub fn between_teams(
  lists: [RankedList],
  outcomes: Outcomes,
  comparison: Comparison,
) -> List<List<Bool>> {
  require comparison.placings.size == lists.size
  claim result.size == lists.size and every team in 0..lists.size {
    result[team].size == lists.size and every rival in 0..lists.size {
      result[team][rival]
        == is_ahead_of(team, rival, measured_parts(lists, outcomes), outcomes, comparison)
    }
  }

  // 50 teams make 2,450 comparisons, so compounds are looked up beforehand and not in each.
  codes = measured_of(outcomes.keys(), outcomes)
  hits = codes.map(code => outcomes.get(code) == :success)
  points = lists.map(list => points_for(codes, measured_of(list, outcomes), comparison.depth))
  List.filled_by(lists.size, team => List.filled_by(lists.size, rival => {
    comparison.placings[team] is not none
      and comparison.placings[rival] is not none
      and lead_in_points(hits, points[team], points[rival]).is_clear()
  }))
}

// Whether a team's top is clearly ahead of the controls, or none if either has too few compounds.
pub fn over_controls(
  list: RankedList,
  fates: [Fate],
  controls: [Text],
  outcomes: Outcomes,
) -> Bool? {
  require fates.size == list.size
  claim result == beats_controls(list, fates, controls, outcomes)

  end = fates.find_where(fate => fate is :left_out(:no_place | :over_budget)) else list.size
  top = measured_of(list[..end], outcomes)
  drawn = measured_of(controls, outcomes)
  if top.size < min_group or drawn.size < min_group { return none }

  (in_top, is_control) = (Set.of(top), Set.of(drawn))
  var lead = Lead {}
  for code in measured_of(outcomes.keys(), outcomes) {
    ours = if in_top.has(code) { drawn.size } else { 0 }
    theirs = if is_control.has(code) { top.size } else { 0 }
    if ours > 0 or theirs > 0 { lead.add(ours - theirs, outcomes.get(code) == :success) }
  }

  lead.is_clear()
}

fn measured_of(codes: [Text], outcomes: Outcomes) -> List<Text> {
  claim result == measured(codes, outcomes)

  codes.filter(code => outcomes.get(code) is some(:success | :miss))
}

// What a success of each of `codes` would earn a list that has only measured compounds.
fn points_for(codes: [Text], list: [Text], depth: Size) -> List<Int> {
  claim result.size == codes.size
  claim every at, code in codes { result[at] == earns(code, list, depth) }

  var points = Map<Text, Int>()
  for at, code in list { _ = points.get_or_insert(code, max(depth - at, 0)) }
  codes.map(code => points.get(code) else 0)
}

// A compound that would earn neither team anything isn't within the depth on either list.
fn lead_in_points(hits: [Bool], ours: [Int], theirs: [Int]) -> Lead {
  require ours.size == hits.size, theirs.size == hits.size

  var lead = Lead {}
  for at, is_hit in hits {
    if ours[at] > 0 or theirs[at] > 0 { lead.add(ours[at] - theirs[at], is_hit) }
  }

  lead
}
