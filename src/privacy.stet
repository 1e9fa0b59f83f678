// Proves that no GET about a round tells its caller anything about a sealed list, about what the
// draft made of it, or about which compounds are controls, and that no new catalog does. Nothing
// calls this code. A new GET route needs a claim here.
import error
import ./catalog { Catalog }
import ./routes/earlier_rounds
import ./routes/laboratory
import ./routes/lists
import ./routes/report
import ./routes/rounds
import ./state { State }

// Whether two states differ only in what's sealed from a member. Until a round's results are in,
// that's the other teams' lists, all the fates, the controls, and the batch unless they're its
// laboratory or its organizer. Who has sealed a list is no secret.
spec fn look_alike(one: State, other: State, member_id: Str) -> Bool {
  identical(one.rounds, other.rounds)
    and identical(one.catalogs, other.catalogs)
    and identical(one.results, other.results)
    and (every key: (Text, Text) {
      (one.lists.row(key) is none) == (other.lists.row(key) is none)
    })
    and (every key: (Text, Text) {
      if is_reported(one, key.0) or key.1 == member_id {
        identical(one.lists.row(key), other.lists.row(key))
      }
    })
    and (every key: (Text, Text) {
      if is_reported(one, key.0) { identical(one.fates.row(key), other.fates.row(key)) }
    })
    and (every id: Text {
      if is_reported(one, id) { identical(one.controls.row(id), other.controls.row(id)) }
    })
    and every id: Text {
      if is_reported(one, id) or runs_round(one, id, member_id) {
        identical(one.batches.row(id), other.batches.row(id))
      }
    }
}

spec fn is_reported(state: State, id: Str) -> Bool { state.saved_round(id)?.stage == :reported }

// This doesn't call `role_of`, or a mistake there would change the rule along with the code.
spec fn runs_round(state: State, id: Str, member_id: Str) -> Bool {
  terms = state.saved_round(id)?.terms else return false
  member_id == terms.lab.id or member_id == terms.organizer.id
}

// A refusal could give a secret away too, so it's compared like a reply.
type Answer<T> = replied(T) | refused(error.Error)

fn answer<T>(route: fn() -> T fails error.Error) -> Answer<T> {
  :replied(route() catch refusal { return :refused(refusal) })
}

// GET /rounds shows each of its rounds through `round_for` too.
pub fn a_round_tells_nothing(one: State, other: State, member_id: Str, id: Str) -> ProofOnly<Bool>
    fails nothing {
  proved require look_alike(one, other, member_id)
  claim result

  first = answer(() => rounds.round_for(one, member_id, id))
  second = answer(() => rounds.round_for(other, member_id, id))
  proof_only(identical(first, second))
}

pub fn a_catalog_tells_nothing(one: State, other: State, member_id: Str, id: Str) -> ProofOnly<Bool>
    fails nothing {
  proved require look_alike(one, other, member_id)
  claim result

  first = answer(() => rounds.catalog_for(one, member_id, id))
  second = answer(() => rounds.catalog_for(other, member_id, id))
  proof_only(identical(first, second))
}

pub fn a_list_tells_nothing(
  one: State,
  other: State,
  member_id: Str,
  id: Str,
  team_id: Str,
) -> ProofOnly<Bool> fails nothing {
  proved require look_alike(one, other, member_id)
  claim result

  first = answer(() => lists.list_for(one, member_id, id, team_id))
  second = answer(() => lists.list_for(other, member_id, id, team_id))
  proof_only(identical(first, second))
}

pub fn an_order_tells_nothing(one: State, other: State, member_id: Str, id: Str) -> ProofOnly<Bool>
    fails nothing {
  proved require look_alike(one, other, member_id)
  claim result

  first = answer(() => laboratory.order_for(one, member_id, id))
  second = answer(() => laboratory.order_for(other, member_id, id))
  proof_only(identical(first, second))
}

// Once there's a report, `report_for` has its own claim on all that's in it.
pub fn a_report_tells_nothing(one: State, other: State, member_id: Str, id: Str) -> ProofOnly<Bool>
    fails nothing {
  proved require look_alike(one, other, member_id)
  proved require not is_reported(one, id)
  claim result

  first = answer(() => report.report_for(one, member_id, id))
  second = answer(() => report.report_for(other, member_id, id))
  proof_only(identical(first, second))
}

// A catalog shapes its round's order, and so the catalogs after it. So it can't depend on what's
// sealed from any member, even one who has no part in the new round. A refusal goes only to the
// organizer, so that isn't compared.
pub fn a_new_catalog_tells_nothing(
  one: State,
  other: State,
  member_id: Str,
  organizer_id: Str,
  ids: [Text],
  sent: Catalog,
) -> ProofOnly<Bool> {
  proved require look_alike(one, other, member_id)
  claim if succeeds { result }

  first = earlier_rounds.catalog_after(one, organizer_id, ids, sent)
  second = earlier_rounds.catalog_after(other, organizer_id, ids, sent)
  proof_only(every code: Text { first.get(code) == second.get(code) })
}
