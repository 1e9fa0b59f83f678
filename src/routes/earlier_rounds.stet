// The rounds that an announcement lists in `earlier_rounds`.
import /src/access { Viewer }
import /src/state { State }
import ./refusals { bad_field }

// Fails unless each id comes once, and is of a round that this member organized.
pub fn find(state: State, member_id: Str, ids: [Text]) -> List<Viewer> {
  var found = List<Viewer>()
  for at, id in ids {
    if ids[..at].has(id) { fail bad_field(field_at(at), "this round is already listed") }
    viewer = access.organizer_viewer_for(state, member_id, id)
      else fail bad_field(field_at(at), "you organized no round with this id")
    found.push(viewer)
  }

  found
}

fn field_at(at: Int) -> Text { "earlier_rounds[{at}]" }
