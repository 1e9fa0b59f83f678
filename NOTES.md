# Notes

## Open questions about the spec
The spec is a brief. These are the readings that the program takes, for the owner to confirm.

- **Is shared credit split?** No. Every team that named a compound gets its whole result, since
  splitting it would mark a method down for agreeing with a rival.
- **What is the depth to which lists were tested?** The fewest measured compounds that any ranked
  team has. Each team is compared on that many of its measured compounds, from the top of its list.
  Untested entries above them are skipped. So if every team ranks the whole catalog, the depth is
  the whole measured batch, `successes_at_depth` is the same for all, and the order of the lists'
  tails can decide a rank. The alternative is to stop each list at the last turn that its team had.
- **What is compared over that depth?** Successes, with the earlier ones worth more. A plain count
  would tie all teams that rank the same compounds, whatever order they put them in.
- **May one short list make the comparison shallow for everyone?** Only down to the round's
  `min_depth`. A team with fewer measured compounds keeps its credit, and isn't ranked.
- **May a failed measurement cost a team its rank?** Yes, if that leaves it under `min_depth`. With a
  `min_depth` of 2, a success and a failure go unranked, while two misses come first. The
  alternative is to count failures toward `min_depth`, which lets them make the comparison shallower.
- **Which compounds are similar?** Those to which the catalog gives the same `family`. The service
  does no chemistry.
- **Who picks the seed?** The service, so that an organizer can't choose who goes first.
- **Has each team a share of the budget?** No. Teams get equal turns and draw on one budget, so a
  costly pick leaves less for all of them. One that takes the whole budget wins even if it's a miss,
  unless a rival named it too or `min_depth` is over 1.

## Rules that must always hold
1. The batch never exceeds its budget or its number of places, holds nothing that's out of stock,
   and has no more similar compounds than the round allows.
2. A compound is ordered once, however many teams named it, and all of them share the credit.
3. A failed measurement counts as neither a success nor a miss.
4. Nobody else sees my list unless the laboratory has sent results, and its order doesn't say who
   wanted what. Until then the seed is secret too, and teams learn nothing of what's in the batch.
5. Teams take equal turns, in an order that the seed alone decides, and are compared at one depth.
6. Nobody can change a round's terms, a sealed list, the draft or the results afterward.
7. Rounds are kept on disk, so no number of them fills the server's memory.
8. A round that closes with fewer than two lists orders nothing. It's void for good, as is one whose
   draft orders nothing.
9. When `ORGANIZERS` is set, nobody else can announce a round.

## Other rules
- Anyone who can reach the service may join, whatever `ORGANIZERS` is.
- A member who isn't listed gets `not_organizer` even if their terms are invalid. But a repeat of an
  announcement that was saved while they could announce gets its first reply, and saves nothing.
- Nobody has two roles in one round, so an organizer can't also be its laboratory or a team.
- Any member can be named in a round without being asked. Names aren't verified, even those that
  look like email addresses, so an organizer has to learn them from the people themselves.
- A name is the same in any case, whether in a login, a round's terms or the path of a list.
- Accounts and rounds can't be deleted or renamed, and a password can't be changed or reset. A round
  with a mistake is left to become void.
- Stock and prices are fixed as the round is announced. If a compound turns out to be unavailable,
  the laboratory reports it as failed.
- Compound ids and families are 1 to 64 printable ASCII characters with no spaces, and case matters.
- A list is refused if it repeats a compound, has one that isn't in the catalog, or is shorter than
  `min_depth`. It may have one that's out of stock or unaffordable, which the draft passes over.
- A deadline has to be in the future, and before the year 10000 in UTC.
- A list that arrives exactly at the deadline is late. A team that seals none is left out of the
  draft and the report.
- Results come in one request, and are refused whole if a compound is missing, repeated or wasn't
  ordered. A solubility with more than six places is refused, and not rounded.
- A round that's `testing` waits for its laboratory for good.
- Teams may tell `void` from `testing`, and so learn whether anything was ordered.
- Teams with equal points share a rank, and the next rank is skipped.
- To someone who has no part in a round, it answers 404.
