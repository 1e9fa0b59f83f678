// Paging through the rounds that a member takes part in, from the newest.
import json { Json }
import server/http { Request, SignedIn }
import server/verbs { Verbs }
import /src/state { database, State }
import ./rounds { round_for, RoundReply, shows_round }

pub fn add_routes(edit router: http.Router<Text>) { router.read("GET /rounds", list) }

type PageSize = Int where 1 <= it <= 200
data Wanted is http.Query { from: Text = "", limit: PageSize = 50 }

data RoundsReply { rounds: List<RoundReply>, next: Text? }
RoundsReply is Json { writes_null = true }

fn list(caller: SignedIn<Text>, request: Request, wanted: Wanted) -> RoundsReply {
  database.read(request, state => rounds_for(state, caller.id, wanted))
}

fn rounds_for(state: State, member_id: Str, wanted: Wanted) -> RoundsReply {
  claim if succeeds {
    every shown in result.rounds { shows_round(shown, state, member_id, shown.id) }
  }

  rows = state.rounds.all_with_key(it => it.person, member_id).reversed()
  page = rows.page(wanted.from, wanted.limit, (id, _) => id)
  RoundsReply { rounds: page.items.map(id => round_for(state, member_id, id)), next: page.next }
}
