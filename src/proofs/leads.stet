// Why the running totals of a Lead are the sums in clear_leads.stet, and lemmas about those sums.
part of leads

spec data Totals { compounds: Int, successes: Int, success_weight: Int, squares: Int }

spec fn totals(hits: [Bool], ours: [Int], theirs: [Int]) -> Totals {
  is_hit = hits.last()
    else return Totals { compounds: 0, successes: 0, success_weight: 0, squares: 0 }
  above = totals(hits[..hits.size - 1], ours, theirs)
  (own, other) = (ours.get(hits.size - 1) else 0, theirs.get(hits.size - 1) else 0)
  if own <= 0 and other <= 0 { return above }
  Totals {
    compounds: above.compounds + 1,
    successes: above.successes + if is_hit { 1 } else { 0 },
    success_weight: above.success_weight + if is_hit { own - other } else { 0 },
    squares: above.squares + (own - other) * (own - other),
  }
}

spec fn Lead.is_tally_of(self, hits: [Bool], ours: [Int], theirs: [Int]) -> Bool {
  totals(hits, ours, theirs) == Totals {
    compounds: @compounds,
    successes: @successes,
    success_weight: @success_weight,
    squares: @squares,
  }
}

proof fn tally_by_points(
  lead: Lead,
  codes: [Text],
  hits: [Bool],
  ours: [Int],
  theirs: [Int],
  list: [Text],
  rival: [Text],
  outcomes: Outcomes,
  depth: Int,
) {
  require codes == measured(outcomes.keys(), outcomes)
  require hits.size == codes.size, ours.size == codes.size, theirs.size == codes.size
  require every at, code in codes {
    hits[at] == (outcomes.get(code) == :success)
      and ours[at] == earns(code, list, depth)
      and theirs[at] == earns(code, rival, depth)
  }

  require lead.is_tally_of(hits, ours, theirs)
  claim is_two_standard_errors(lead.compounds, lead.successes, lead.success_weight, lead.squares)
    == is_clearly_ahead(list, rival, outcomes, depth)

  totals_are_sums(
    codes,
    hits,
    ours,
    theirs,
    outcomes,
    code => earns(code, list, depth) > 0 or earns(code, rival, depth) > 0,
    code => earns(code, list, depth) - earns(code, rival, depth),
  )
}

proof fn totals_are_sums(
  codes: [Text],
  hits: [Bool],
  ours: [Int],
  theirs: [Int],
  outcomes: Outcomes,
  takes_part: fn(Text) -> Bool,
  weight: fn(Text) -> Int,
) {
  require hits.size == codes.size, ours.size >= codes.size, theirs.size >= codes.size
  require every at, code in codes {
    hits[at] == (outcomes.get(code) == :success)
      and takes_part(code) == (ours[at] > 0 or theirs[at] > 0)
      and if takes_part(code) { weight(code) == ours[at] - theirs[at] }
  }

  spec taken = codes.filter(takes_part)
  spec found = totals(hits, ours, theirs)
  claim found.compounds == taken.size
  claim found.successes == taken.count(code => outcomes.get(code) == :success)
  claim found.success_weight
    == taken.sum(code => if outcomes.get(code) == :success { weight(code) } else { 0 })
  claim found.squares == taken.sum(code => weight(code) * weight(code))

  if codes.size > 0 {
    totals_are_sums(
      codes[..codes.size - 1],
      hits[..codes.size - 1],
      ours,
      theirs,
      outcomes,
      takes_part,
      weight,
    )
  }
}

spec fn lead_over(
  codes: [Text],
  list: [Text],
  rival: [Text],
  outcomes: Outcomes,
  depth: Int,
) -> Int {
  codes
    .filter(code => earns(code, list, depth) > 0 or earns(code, rival, depth) > 0)
    .sum(code => if outcomes.get(code) == :success {
      earns(code, list, depth) - earns(code, rival, depth)
    } else {
      0
    })
}

proof fn leads_cancel(codes: [Text], list: [Text], rival: [Text], outcomes: Outcomes, depth: Int) {
  claim lead_over(codes, list, rival, outcomes, depth)
      + lead_over(codes, rival, list, outcomes, depth)
    == 0

  if codes.size > 0 {
    leads_cancel(codes[..codes.size - 1], list, rival, outcomes, depth)
  }
}

proof fn same_measured(codes: [Text], before: Outcomes, after: Outcomes, code: Text) {
  require after.get(code) == :failed and not before.has(code)
  require every other: Text { other == code or after.get(other) == before.get(other) }
  claim measured(codes, after) == measured(codes, before)
}

proof fn measured_without(codes: [Text], before: Outcomes, after: Outcomes, code: Text) {
  require after.get(code) == :failed and not before.has(code)
  require every other: Text { other == code or after.get(other) == before.get(other) }
  claim measured(codes, after) == measured(codes.filter(other => other != code), before)
}

proof fn same_lead_over_controls(top: [Text], controls: [Text], before: Outcomes, after: Outcomes) {
  require measured(controls, after) == measured(controls, before)
  require measured(after.keys(), after) == measured(before.keys(), before)
  require every other: Text {
    (after.get(other) == :success) == (before.get(other) == :success)
      and (after.get(other) == :miss) == (before.get(other) == :miss)
  }

  claim beats_controls(top, controls, after) == beats_controls(top, controls, before)
}
