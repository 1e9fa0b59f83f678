# Notes

## Open questions about the spec
None.

## Rules that must always hold
1. The batch never exceeds its budget or its number of places, holds nothing that's out of stock,
   and has no more similar compounds than the round allows.
2. A compound is ordered once, however many teams named it, and all of them share the credit.
3. A failed measurement counts as neither a success nor a miss, and takes no part in any comparison.
4. Nobody else sees my list unless the laboratory has sent results, and its order doesn't say who
   wanted what. Until then the seed is secret too, and teams learn nothing of what's in the batch.
5. Teams take equal turns, in an order that the seed alone decides, and are compared at one depth.
6. Nobody can change a round's terms, a sealed list, the draft or the results afterward.
7. Rounds are kept on disk, so no number of them fills the server's memory.
8. A round that closes with fewer than two lists orders nothing. It's void for good, as is one in
   which no list has a compound in the batch.
9. When `ORGANIZERS` is set, nobody else can announce a round.
10. The seed, the terms and the catalog alone decide the controls. No list can change them.
11. Until the results are in, no reply marks a control or says how many were drawn.
12. Two teams are never each clearly ahead of the other.
13. No compound that a round in `earlier_rounds` measures, before the announcement or after it, can
    be named, drawn as a control or ordered in the new round.
14. Announcing a round changes no earlier one, and a refused announcement saves nothing.
15. No announcement leaves out a compound because of an order that's still sealed from its teams.
16. Every round that's announced has enough compounds for a list to be sealed.
17. No control comes later in the seed's order than a compound that the draw refused for its price
    alone.

Rules 4, 8, 13 and 15 to 17 don't reach back. A round that closed before there was a `void` stage
stays as it is, even if it was reported with an empty batch or drafted from one list, and can still
get its results. A round that's announced keeps its terms and its catalog, and one that has closed
keeps its controls. One that's still open gets today's draw.

## Other rules
- Shared credit isn't split. Every team that named a compound gets its whole result.
- The depth is the fewest measured compounds that any ranked team has, counted over its whole list
  and not just to its last turn. So if every team ranks the whole catalog, it's the whole measured
  batch, and the order of the lists' tails can decide a rank.
- Teams are ranked by weighted points, with earlier successes worth more, and not by a plain count.
- A team with fewer than `min_depth` measured compounds keeps its credit, and isn't ranked. A failed
  measurement doesn't count toward `min_depth`, so it can cost a team its rank.
- Compounds are similar if the catalog gives them the same `family`. The service does no chemistry.
- The service picks the seed, so that an organizer can't choose who goes first.
- Teams get equal turns and draw on one common budget, so a costly pick leaves less for all of them.
  One that takes the whole budget wins even if it's a miss, unless a rival named it too or
  `min_depth` is over 1.
- Anyone who can reach the service may join, whatever `ORGANIZERS` is.
- A member who isn't listed gets `not_organizer` even if their terms are invalid. But a repeat of an
  announcement that was saved while they could announce gets its first reply, and saves nothing.
- Nobody has two roles in one round, so an organizer can't also be its laboratory or a team.
- Any member can be named in a round without being asked. Names aren't verified, even those that
  look like email addresses, so an organizer has to learn them from the people themselves.
- A name is the same in any case, whether in a login, a round's terms or the path of a list.
- Accounts and rounds can't be deleted or renamed, and a password can't be changed or reset. A round
  with a mistake is left to become void.
- Stock and prices are fixed as the round is announced. If a compound turns out to be unavailable,
  the laboratory reports it as failed.
- `earlier_rounds` can't be null. A refusal names the first id that's at fault. The 400s for the
  terms, the catalog as it's sent and the ids come first. Then come the 409, the 400 for nothing
  left, and last the 400 for fewer compounds than `min_depth`.
- Compound ids and families are 1 to 64 printable ASCII characters with no spaces, and case matters.
- A list is refused if it repeats a compound, has one that isn't in the catalog, or is shorter than
  `min_depth`. It may have one that's out of stock or unaffordable, which the draft passes over.
- A deadline has to be in the future, and before the year 10000 in UTC.
- A list that arrives exactly at the deadline is late. A team that seals none is left out of the
  draft and the report.
- Results come in one request, and are refused whole if a compound is missing, repeated or wasn't
  ordered. A solubility with more than six places is refused, and not rounded.
- A round that's `testing` waits for its laboratory for good.
- Of two or more lists, one with a compound in the batch is a contest, even if that's a control and
  the batch has nothing else.
- Teams may tell `void` from `testing`, and so learn whether any list has a compound in the batch.
- The terms' `controls` is the number that was asked for. Fewer may be drawn, or none.
- A compound that weighs 0 in a comparison still counts toward its n and s.
- A control that a team names below its top is only a control when the two are compared.
- Teams with equal points share a rank, and the next rank is skipped.
- To someone who has no part in a round, it answers 404.
