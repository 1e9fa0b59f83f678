// Leaving what the rounds in `earlier_rounds` measured out of a new round's catalog.
import error
import /src/access { Viewer }
import /src/catalog { Catalog }
import /src/state { State }
import ./refusals { bad_field }

// Whether a round's results are in, and it measured this compound.
spec fn has_spent(state: State, id: Str, code: Text) -> Bool {
  state.saved_round(id)?.stage == :reported
    and state.saved_results(id) is some(results)
    and results.has(code)
    and results.get(code) is not some(:failed)
}

pub spec fn is_spent(state: State, ids: [Text], code: Text) -> Bool {
  any id in ids { has_spent(state, id, code) }
}

// Whether a round has measured this compound, or could still come to.
pub spec fn may_measure(state: State, id: Str, code: Text) -> Bool {
  match state.saved_round(id)?.stage {
    some(:open) => state.saved_catalog(id)?.get(code) is not none
    some(:testing) => state.saved_batch(id)?.get(code) is not none
    some(:reported) => state.saved_results(id)?.get(code) is some(:measured(_))
    some(:void) | none => false
  }
}

spec fn has_ended(state: State, id: Str) -> Bool {
  state.saved_round(id)?.stage is some(:reported | :void)
}

pub spec fn are_organized_by(state: State, ids: [Text], member_id: Str) -> Bool {
  ids.all_distinct(id => id)
    and every id in ids { state.saved_round(id)?.terms.organizer.id == member_id }
}

// What's left of the catalog that this member sent. Fails if a round can't be listed, or if nothing
// is left.
pub fn catalog_after(state: State, member_id: Str, ids: [Text], sent: Catalog) -> Catalog {
  claim if succeeds {
    not result.is_empty() and every code: Text {
      result.get(code) == if is_spent(state, ids, code) { none } else { sent.get(code) }
    }
  }

  claim if succeeds { are_organized_by(state, ids, member_id) }
  claim if succeeds {
    every id in ids { has_ended(state, id) }
  }

  listed = find(state, member_id, ids)
  var spent = Set<Text>()
  for at, viewer in listed {
    invariant every code: Text { spent.has(code) == is_spent(state, ids[..at], code) }
    invariant every done in 0..at { has_ended(state, ids[done]) }

    refuse_unless_ended(viewer, at)
    spent.extend(measured_in(state, viewer))
  }

  var left = copy sent
  left.retain((code, _) => not spent.has(code))
  if left.is_empty() {
    fail bad_field("catalog", "earlier rounds ordered all of these compounds")
  }

  left
}

// An open round may yet order any compound, and one that's testing has a sealed order. `at` is the
// round's place in `earlier_rounds`.
fn refuse_unless_ended(viewer: Viewer, at: Int) {
  match viewer.round.stage {
    :reported | :void => {}
    :open | :testing => {
      reason = error.conflict("this round's results aren't in yet", code: "no_results")
      fail error.with_field(reason, field_at(at))
    }
  }
}

// The compounds that a round measured. It has to have ended.
fn measured_in(state: State, viewer: Viewer) -> List<Text> {
  proved require is_current(state, viewer)
  claim if succeeds {
    every code: Text {
      result.has(code) == has_spent(state, viewer.round_id(), code)
    }
  }

  if viewer.round.stage is :void { return [] }
  results = access.results(state, viewer)  // There's one for each compound of the order.
  results.keys().filter(code => results[code] is not :failed)
}

// Fails unless each id comes once, and is of a round that this member organized.
fn find(state: State, member_id: Str, ids: [Text]) -> List<Viewer> {
  claim if succeeds {
    are_organized_by(state, ids, member_id) and are_viewers_of(state, ids, result)
  }

  var found = List<Viewer>()
  for at, id in ids {
    if ids[..at].has(id) { fail bad_field(field_at(at), "this round is already listed") }
    viewer = access.organizer_viewer_for(state, member_id, id)
      else fail bad_field(field_at(at), "you organized no round with this id")
    found.push(viewer)
  }

  found
}

spec fn is_current(state: State, viewer: Viewer) -> Bool {
  identical(state.saved_round(viewer.round_id()), some(viewer.round))
}

spec fn are_viewers_of(state: State, ids: [Text], viewers: [Viewer]) -> Bool {
  viewers.size == ids.size
    and every at, viewer in viewers { viewer.round_id() == ids[at] and is_current(state, viewer) }
}

fn field_at(at: Int) -> Text { "earlier_rounds[{at}]" }
