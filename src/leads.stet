// Whether a lead is more than chance. A comparison gives whole weights to some measured compounds,
// and asks whether the successes' weights are two standard errors above what luck would give.
part clear_leads, proofs/leads

import ./catalog { RankedList }
import ./draft { Fate }
import ./scoring { Comparison, measured, measured_parts, Outcomes }

const min_compounds = 10
const min_group = 5  // A top and the controls are compared only if each has this many compounds.

// To beat the controls, a top needs this many successes, and they need this many misses. With
// fewer, luck reaches two standard errors too often.
const min_evidence = 3

// Each field has its letter in README.md.
data Lead {
  compounds: Int = 0,       // n
  successes: Int = 0,       // s
  success_weight: Int = 0,  // L, the sum of the successes' weights
  squares: Int = 0,         // Q, the sum of the squares of all the weights
}

fn Lead.is_clear(self) -> Bool {
  claim result == is_two_standard_errors(@compounds, @successes, @success_weight, @squares)

  (n, s, lead) = (i128(@compounds), i128(@successes), i128(@success_weight))
  n >= min_compounds and lead > 0 and lead * lead * n * (n - 1) >= 4 * s * (n - s) * i128(@squares)
}

// The batch's measured compounds, and whether each was a success. 50 teams make 2,500 comparisons,
// so compounds are looked up here and not in each.
pub type Pool { pub readonly outcomes: Outcomes, codes: List<Text>, hits: List<Bool> }
  claim @codes == measured(@outcomes.keys(), @outcomes)
  claim @hits.size == @codes.size
    and every at, code in @codes { @hits[at] == (@outcomes.get(code) == :success) }

pub fn Pool.new(outcomes: Outcomes) -> Pool {
  claim identical(result.outcomes, outcomes)

  codes = measured_of(outcomes.keys(), outcomes)
  hits = codes.map(code => outcomes.get(code) == :success)
  Pool { outcomes, codes, hits }
}

// `result[team][rival]` is whether both are ranked, and the team is clearly ahead.
pub fn Pool.between_teams(self, lists: [RankedList], comparison: Comparison) -> List<List<Bool>> {
  require comparison.placings.size == lists.size
  claim result.size == lists.size and every team in 0..lists.size {
    result[team].size == lists.size and every rival in 0..lists.size {
      result[team][rival]
        == is_ahead_of(team, rival, measured_parts(lists, @outcomes), @outcomes, comparison)
    }
  }

  points = lists.map(list => points_for(@codes, measured_of(list, @outcomes), comparison.depth))
  var rows = List<List<Bool>>()
  for team in 0..lists.size {
    invariant rows.size == team and every done in 0..team {
      rows[done].size == lists.size and every rival in 0..lists.size {
        rows[done][rival]
          == is_ahead_of(done, rival, measured_parts(lists, @outcomes), @outcomes, comparison)
      }
    }

    var row = List<Bool>()
    for rival in 0..lists.size {
      invariant row.size == rival and every done in 0..rival {
        row[done]
          == is_ahead_of(team, done, measured_parts(lists, @outcomes), @outcomes, comparison)
      }

      lead = lead_of(@hits, points[team], points[rival])
      proof tally_by_points(
        lead,
        @codes,
        @hits,
        points[team],
        points[rival],
        measured(lists[team], @outcomes),
        measured(lists[rival], @outcomes),
        @outcomes,
        comparison.depth,
      )
      are_ranked = comparison.placings[team] is not none and comparison.placings[rival] is not none
      row.push(are_ranked and lead.is_clear())
    }

    rows.push(row)
  }

  rows
}

// How many of a list's measured compounds are in its top.
pub fn top_size(list: [Text], fates: [Fate], outcomes: Outcomes) -> Size {
  require fates.size == list.size
  claim measured(list, outcomes).first_items(result) == top_of(list, fates, outcomes)

  end = fates.find_where(fate => fate is :left_out(:no_place | :over_budget)) else list.size
  measured_of(list[..end], outcomes).size
}

// Whether a list's top, which is its first `size` measured compounds, is clearly ahead of the
// controls. It's none if either has too few compounds.
pub fn Pool.over_controls(self, list: [Text], size: Size, controls: [Text]) -> Bool? {
  claim result == beats_controls(measured(list, @outcomes).first_items(size), controls, @outcomes)

  drawn = measured_of(controls, @outcomes)
  if drawn.size < min_group { return none }
  found = measured_of(list, @outcomes)
  top = found.first_items(size)
  if top.size < min_group { return none }

  (in_top, is_control) = (Set.of(top), Set.of(drawn))
  ours = @codes.map(code => if in_top.has(code) { drawn.size } else { 0 })
  theirs = @codes.map(code => if is_control.has(code) { top.size } else { 0 })
  lead = lead_of(@hits, ours, theirs)
  proof totals_are_sums(
    @codes,
    @hits,
    ours,
    theirs,
    @outcomes,
    code => top.has(code) or drawn.has(code),
    code => weight_in(code, top, drawn),
  )
  lead.is_clear()
    and top.count(code => @outcomes.get(code) == :success) >= min_evidence
    and drawn.count(code => @outcomes.get(code) == :miss) >= min_evidence
}

fn measured_of(codes: [Text], outcomes: Outcomes) -> List<Text> {
  claim result == measured(codes, outcomes)

  codes.filter(code => outcomes.get(code) is some(:success | :miss))
}

// What a success of each of `codes` would earn a list that has only measured compounds.
fn points_for(codes: [Text], list: [Text], depth: Size) -> List<Int> {
  claim result.size == codes.size
  claim every at, code in codes { result[at] == earns(code, list, depth) }

  var points = Map<Text, Int>()
  for at, code in list {
    invariant every other: Text { points.has(other) == list[..at].has(other) }
    invariant every other, earned in points { earned == earns(other, list, depth) }

    if not points.has(code) { points[code] = max(depth - at, 0) }
  }

  codes.map(code => points.get(code) else 0)
}

// Each measured compound weighs what it's worth to our side, less what it's worth to theirs. One
// that's worth nothing to either takes no part.
fn lead_of(hits: [Bool], ours: [Int], theirs: [Int]) -> Lead {
  require ours.size == hits.size, theirs.size == hits.size
  claim result.is_tally_of(hits, ours, theirs)

  var lead = Lead {}
  for at, is_hit in hits {
    if ours[at] <= 0 and theirs[at] <= 0 { continue }
    weight = ours[at] - theirs[at]
    lead.compounds += 1
    lead.squares += weight * weight
    if is_hit {
      lead.successes += 1
      lead.success_weight += weight
    }
  }

  lead
}
