// What it means for a lead to be clear.
part of leads

spec fn is_two_standard_errors(n: Int, s: Int, lead: Int, squares: Int) -> Bool {
  opaque

  claim if result { lead > 0 }

  n >= 10 and lead > 0 and lead * lead * n * (n - 1) >= 4 * s * (n - s) * squares
}

// Whether these measured compounds, with these weights, make a clear lead.
spec fn is_clear(codes: [Text], outcomes: Outcomes, weight: fn(Text) -> Int) -> Bool {
  is_two_standard_errors(
    n: codes.size,
    s: codes.count(code => outcomes.get(code) == :success),
    lead: codes.sum(code => if outcomes.get(code) == :success { weight(code) } else { 0 }),
    squares: codes.sum(code => weight(code) * weight(code)),
  )
}

// The points that a compound's success earns a list that has only measured compounds.
spec fn earns(code: Text, list: [Text], depth: Int) -> Int {
  at = list.find(code) else return 0
  if at < depth { depth - at } else { 0 }
}

// This takes the compounds that are within the depth on either list.
spec fn is_clearly_ahead(list: [Text], rival: [Text], outcomes: Outcomes, depth: Int) -> Bool {
  codes = measured(outcomes.keys(), outcomes)
    .filter(code => earns(code, list, depth) > 0 or earns(code, rival, depth) > 0)
  is_clear(codes, outcomes, code => earns(code, list, depth) - earns(code, rival, depth))
}

// Whether both teams are ranked, and the first is clearly ahead. `lists` have only measured
// compounds.
pub spec fn is_ahead_of(
  team: Int,
  rival: Int,
  lists: [List<Text>],
  outcomes: Outcomes,
  comparison: Comparison,
) -> Bool {
  comparison.placings.get(team) is some(some(_))
    and comparison.placings.get(rival) is some(some(_))
    and is_clearly_ahead(
      lists.get(team) else [],
      lists.get(rival) else [],
      outcomes,
      comparison.depth,
    )
}

// A list's top ends at its first entry that lacked a place or money.
spec fn top_end(list: [Text], fates: [Fate]) -> Int {
  claim 0 <= result <= list.size

  end = fates.find_where(fate => fate is :left_out(:no_place | :over_budget)) else list.size
  min(end, list.size)
}

pub spec fn top_of(list: [Text], fates: [Fate], outcomes: Outcomes) -> List<Text> {
  measured(list[..top_end(list, fates)], outcomes)
}

pub spec fn beats_controls(top: [Text], controls: [Text], outcomes: Outcomes) -> Bool? {
  drawn = measured(controls, outcomes)
  if top.size < 5 or drawn.size < 5 { return none }
  codes = measured(outcomes.keys(), outcomes).filter(code => top.has(code) or drawn.has(code))
  is_clear(codes, outcomes, code => weight_in(code, top, drawn))
    and top.count(code => outcomes.get(code) == :success) >= 3
    and drawn.count(code => outcomes.get(code) == :miss) >= 3
}

spec fn weight_in(code: Text, top: [Text], controls: [Text]) -> Int {
  (t, c) = (top.size, controls.size)
  if not controls.has(code) { c } else if not top.has(code) { -t } else { c - t }
}

pub proof fn never_each_ahead(list: [Text], rival: [Text], outcomes: Outcomes, depth: Int) {
  claim not (is_clearly_ahead(list, rival, outcomes, depth)
    and is_clearly_ahead(rival, list, outcomes, depth))

  leads_cancel(measured(outcomes.keys(), outcomes), list, rival, outcomes, depth)
}

// Every lead is as it would be had the compound not been tested. scoring.stet shows the same of the
// depth and the ranks.
pub proof fn a_failure_takes_no_part(
  list: [Text],
  fates: [Fate],
  rival: [Text],
  controls: [Text],
  depth: Int,
  before: Outcomes,
  after: Outcomes,
  code: Text,
) {
  require after.get(code) == :failed
    and before.keys() == after.keys().filter(other => other != code)
  require every other: Text { other == code or after.get(other) == before.get(other) }

  claim is_clearly_ahead(measured(list, after), measured(rival, after), after, depth)
    == is_clearly_ahead(measured(list, before), measured(rival, before), before, depth)
  claim beats_controls(top_of(list, fates, after), controls, after)
    == beats_controls(top_of(list, fates, before), controls, before)

  same_measured(list, before, after, code)
  same_measured(rival, before, after, code)
  same_measured(controls, before, after, code)
  same_measured(list[..top_end(list, fates)], before, after, code)
  measured_without(after.keys(), before, after, code)

  same_lead_over_controls(top_of(list, fates, after), controls, before, after)
}
