# Notes

## Open questions about the spec
None.

## Rules that must always hold
1. The batch never exceeds its budget or its number of places, holds nothing that's out of stock,
   and has no more similar compounds than the round allows.
2. A compound is ordered once, however many teams named it, and all of them share the credit.
3. A failed measurement counts as neither a success nor a miss, and takes no part in any comparison.
4. Until the laboratory has sent results, nobody else sees a team's list, nobody learns the seed,
   which compounds are controls or how many were drawn, and teams learn nothing of what's in the
   batch, even from a later round's catalog. The order never says who wanted what.
5. Teams take equal turns, in an order that the seed alone decides. They're compared at one depth,
   and two are never each clearly ahead of the other.
6. Nobody can change a round's terms, a sealed list, the draft or the results afterward, and a
   refused announcement saves nothing.
7. Rounds are kept on disk, so no number of them fills the server's memory.
8. A round that closes with fewer than two lists orders nothing. It's void for good, as is one in
   which no list has a compound in the batch.
9. When `ORGANIZERS` is set, nobody else can announce a round.
10. The seed, the terms and the catalog alone decide the controls, so no list can change them. None
    comes later in the seed's order than a compound that the draw refused for its price alone.
11. No compound that a round in `earlier_rounds` measures, before the announcement or after it, can
    be named, drawn as a control or ordered in the new round.
12. Every round that's announced has enough compounds for a list to be sealed.
13. Nobody has two roles in one round.

README.md says where rounds that older builds saved fall short of these.

## Other rules
**Accounts and roles**
- Accounts and rounds can't be deleted or renamed, and a password can't be changed or reset.
- A name is the same in any case, whether in a login, a round's terms or the path of a list.
- Any member can be named in a round without being asked. Names aren't verified, even those that
  look like email addresses, so an organizer has to learn them from the people themselves.
- To someone who has no part in a round, it answers 404.

**Announcing**
- A round can't be corrected or withdrawn. One with a mistake becomes void at its deadline if fewer
  than two teams seal a list. Once two have, it closes like any other, and can give an order.
- A member who isn't listed gets `not_organizer` even if their terms are invalid. But a repeat of an
  announcement that was saved while they could announce gets its first reply, and saves nothing.
- An announcement's faults are found in this order. First come the 400s for the terms, the whole
  catalog as it's sent, and an id in `earlier_rounds` that's repeated, unknown or another
  organizer's. Then come the 409 for a listed round, the 400 for a `catalog` with nothing left, and
  last the 400 for a `min_depth` that's more than is left. A refusal names the first id at fault.
- `earlier_rounds` can't be null. A compound that failed in one listed round is still left out if
  another measured it.
- Stock and prices are fixed as the round is announced. If a compound turns out to be unavailable,
  the laboratory reports it as failed.
- The terms' `controls` is the number that was asked for, even if fewer were drawn.
- The service picks the seed, so that an organizer can't choose who goes first.

**Lists and the draft**
- A list is refused if it repeats a compound or has one that isn't in the catalog. It may have one
  that's out of stock or unaffordable, which the draft passes over.
- A list that arrives exactly at the deadline is late. A team that seals none is left out of the
  draft and the report, and can still read what the other teams can.
- An entry that several limits stop gets the first of `out_of_stock`, `no_place`, `family_full` and
  `over_budget` as its fate.
- Teams draw on one common budget, so a costly pick leaves less for all of them. One that takes the
  whole budget wins even if it's a miss, unless a rival named it too or `min_depth` is over 1.
- Of two or more lists, one with a compound in the batch is a contest, even if that's a control and
  the batch has nothing else.

**Results and the report**
- Results come in one request, and are refused whole if a compound is missing, repeated or wasn't
  ordered. A solubility with more than six places is refused, and not rounded.
- The laboratory has no deadline, so a round stays `testing` until it answers.
- Shared credit isn't split. Every team that named a compound gets its whole result.
- The depth is counted over each whole list, and not just to its team's last turn. So if every team
  ranks the whole catalog, it's the whole measured batch, and the lists' tails can decide a rank.
- A team that isn't ranked keeps its credit. A failed measurement doesn't count toward `min_depth`,
  so it can cost a team its rank.
- Teams with equal points share a rank, and the next rank is skipped. Their rows keep the order in
  which the teams were announced, as `sealed` and `named_by` do.
- A compound that weighs 0 in a comparison still counts toward its n and s.
- A control that a team names below its top is only a control when the two are compared.
