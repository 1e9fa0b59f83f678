// Leaving what the rounds in `earlier_rounds` ordered out of a new round's catalog.
import error
import /src/access { Viewer }
import /src/catalog { Catalog }
import /src/round { Terms }
import /src/state { State }
import ./refusals { bad_field }

// Whether a round has a compound in its order, and no failed measurement of it. The store's rules
// give a reported round one result for each compound of its order.
spec fn has_spent(state: State, id: Str, code: Text) -> Bool {
  match state.saved_round(id)?.stage {
    some(:testing) => state.saved_batch(id) is some(batch) and batch.has(code)
    some(:reported) => state.saved_results(id) is some(results)
      and results.has(code)
      and results.get(code) is not some(:failed)
    else => false
  }
}

pub spec fn is_spent(state: State, ids: [Text], code: Text) -> Bool {
  any id in ids { has_spent(state, id, code) }
}

pub spec fn are_organized_by(state: State, ids: [Text], member_id: Str) -> Bool {
  ids.all_distinct(id => id)
    and every id in ids { state.saved_round(id)?.terms.organizer.id == member_id }
}

// Whether this round is testing, has a team that's in the new one, and offered a compound that was
// sent. It doesn't call `role_of`, or a mistake there would change the rule along with the code.
// No saved team is also its round's organizer or laboratory, but a proof starts from any rows.
pub spec fn is_exposed(state: State, id: Str, terms: Terms, sent: Catalog) -> Bool {
  round = state.saved_round(id) else return false
  offered = state.saved_catalog(id) else return false
  round.stage is :testing
    and (any team in round.terms.teams {
      team.id != round.terms.organizer.id
        and team.id != round.terms.lab.id
        and any person in terms.people() { person.id == team.id }
    })
    and any code, _ in offered { sent.has(code) }
}

// What's left of the catalog that was sent for a round on these terms.
pub fn catalog_after(state: State, ids: [Text], terms: Terms, sent: Catalog) -> Catalog {
  claim if succeeds {
    not result.is_empty() and every code: Text {
      result.get(code) == if is_spent(state, ids, code) { none } else { sent.get(code) }
    }
  }

  claim if succeeds { are_organized_by(state, ids, terms.organizer.id) }
  claim if succeeds {
    every id in ids { not is_exposed(state, id, terms, sent) }
  }

  listed = find(state, terms.organizer.id, ids)
  var spent = Set<Text>()
  for at, viewer in listed {
    invariant every code: Text { spent.has(code) == is_spent(state, ids[..at], code) }

    spent.extend(spent_in(state, viewer))
  }

  var left = copy sent
  left.retain((code, _) => not spent.has(code))
  if left.is_empty() {
    fail bad_field("catalog", "earlier rounds ordered all of these compounds")
  }

  for at, viewer in listed {
    invariant every done in 0..at { not is_exposed(state, ids[done], terms, sent) }

    if would_give_away(state, viewer, terms, sent) {
      reason = error.conflict(
        "this round's results aren't in, and the new catalog would show its teams its order",
        code: "no_results",
      )
      fail error.with_field(reason, field_at(at))
    }
  }

  left
}

// Whether someone in the new round could read a sealed order off what its catalog lacks. This
// doesn't look at the order, or whether the round was announced would tell them of it too.
fn would_give_away(state: State, viewer: Viewer, terms: Terms, sent: Catalog) -> Bool {
  proved require is_current(state, viewer)
  claim result == is_exposed(state, viewer.round_id(), terms, sent)

  access.is_order_sealed_from(viewer, terms.people())
    and access.catalog(state, viewer).any((code, _) => sent.has(code))
}

// The compounds of a round's order, apart from those whose measurement has failed.
fn spent_in(state: State, viewer: Viewer) -> List<Text> {
  proved require is_current(state, viewer)
  claim if succeeds {
    every code: Text {
      result.has(code) == has_spent(state, viewer.round_id(), code)
    }
  }

  match viewer.round.stage {
    :open | :void => []
    :testing => access.batch(state, viewer).keys()
    :reported => {
      results = access.results(state, viewer)  // There's one for each compound of the order.
      results.keys().filter(code => results[code] is not :failed)
    }
  }
}

// Fails unless each id comes once, and is of a round that this member organized.
fn find(state: State, member_id: Str, ids: [Text]) -> List<Viewer> {
  claim if succeeds {
    are_organized_by(state, ids, member_id) and are_viewers_of(state, ids, result)
  }

  var found = List<Viewer>()
  for at, id in ids {
    if ids[..at].has(id) { fail bad_field(field_at(at), "this round is already listed") }
    viewer = access.organizer_viewer_for(state, member_id, id)
      else fail bad_field(field_at(at), "you organized no round with this id")
    found.push(viewer)
  }

  found
}

spec fn is_current(state: State, viewer: Viewer) -> Bool {
  identical(state.saved_round(viewer.round_id()), some(viewer.round))
}

spec fn are_viewers_of(state: State, ids: [Text], viewers: [Viewer]) -> Bool {
  viewers.size == ids.size
    and every at, viewer in viewers { viewer.round_id() == ids[at] and is_current(state, viewer) }
}

fn field_at(at: Int) -> Text { "earlier_rounds[{at}]" }
