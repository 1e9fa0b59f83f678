// Leaving what the rounds in `earlier_rounds` ordered out of a new round's catalog.
import error
import /src/access { Viewer }
import /src/catalog { Catalog }
import /src/round { Terms }
import /src/state { State }
import ./refusals { bad_field }

// What's left of the catalog that was sent for a round on these terms.
pub fn catalog_after(state: State, ids: [Text], terms: Terms, sent: Catalog) -> Catalog {
  listed = find(state, terms.organizer.id, ids)
  var spent = Set<Text>()
  for viewer in listed { spent.extend(spent_in(state, viewer)) }

  var left = copy sent
  left.retain((code, _) => not spent.has(code))
  if left.is_empty() {
    fail bad_field("catalog", "earlier rounds ordered all of these compounds")
  }

  for at, viewer in listed {
    if would_give_away(state, viewer, terms, sent) {
      reason = error.conflict(
        "this round's results aren't in, and the new catalog would show its teams its order",
        code: "no_results",
      )
      fail error.with_field(reason, field_at(at))
    }
  }

  left
}

// Whether someone in the new round could read a sealed order off what its catalog lacks. This
// doesn't look at the order, or whether the round was announced would tell them of it too.
fn would_give_away(state: State, viewer: Viewer, terms: Terms, sent: Catalog) -> Bool {
  access.is_order_sealed_from(viewer, terms.people())
    and access.catalog(state, viewer).any((code, _) => sent.has(code))
}

// The compounds of a round's order, apart from those whose measurement has failed.
fn spent_in(state: State, viewer: Viewer) -> List<Text> {
  match viewer.round.stage {
    :open | :void => []
    :testing => access.batch(state, viewer).keys()
    :reported => {
      results = access.results(state, viewer)  // There's one for each compound of the order.
      results.keys().filter(code => results[code] is not :failed)
    }
  }
}

// Fails unless each id comes once, and is of a round that this member organized.
fn find(state: State, member_id: Str, ids: [Text]) -> List<Viewer> {
  var found = List<Viewer>()
  for at, id in ids {
    if ids[..at].has(id) { fail bad_field(field_at(at), "this round is already listed") }
    viewer = access.organizer_viewer_for(state, member_id, id)
      else fail bad_field(field_at(at), "you organized no round with this id")
    found.push(viewer)
  }

  found
}

fn field_at(at: Int) -> Text { "earlier_rounds[{at}]" }
