// The organizer's request to close a round, which otherwise closes by itself at its deadline.
import error
import server/http { Request, Response, SignedIn }
import server/verbs { Verbs }
import /src/access
import /src/closing
import /src/state { database }
import ./rounds { round_for }

pub fn add_routes(edit router: http.Router<Text>) {
  // The largest draft goes through 500,000 entries. The body is ignored, and may be as large as an
  // announcement's.
  router.with(http.Options { max_body: 10 << 20, cpu: 1s }, group => {
    group.write("POST /rounds/:id/close", close)
  })
}

// An organizer can't shut a team out by closing before it has had its time.
fn close(caller: SignedIn<Text>, request: Request, id: Str) -> Response {
  database.write(request, caller, (state, tx) => {
    viewer = access.viewer_for(state, tx.user_id, id)
    viewer.require_role(:organizer)
    if viewer.round.stage is not :open {
      fail error.conflict("the round has closed", code: "closed")
    }

    if viewer.round.takes_lists(tx.now) and not state.has_every_list(id, viewer.round.terms) {
      fail error.conflict("some teams haven't sealed a list yet", code: "lists_missing")
    }

    closing.close(edit state, id, tx.now)
    http.json_of(200, round_for(state, tx.user_id, id))
  })
}
