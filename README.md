# One Shared Test Plate

An HTTP service that merges rival teams' sealed lists of promising compounds into one affordable
laboratory batch, and then credits each team for the results.

    stet build
    tmp/main

It listens on 127.0.0.1:8080 and keeps its data in data/. `HOST`, `PORT` and `DATA` change those,
and `HOSTS` lists the names that it answers to.

## Who may organize
`ORGANIZERS` lists the members who may announce a round, as in `ORGANIZERS=olga,pat`. It's read at
the start, and its names match as they do in a login. Anyone else gets 403 `not_organizer`, and if
it's set but empty, everyone does. It governs announcing alone, so existing rounds go on even if
their organizer isn't listed. A name with a comma in it can't be listed.

If it isn't set, anyone may announce. A rival can then collect a list by copying a round under a
name that looks like its organizer's, and a stranger can fill the disk with rounds.

**A listed name belongs to whoever joins under it first.** So start a public service with the
setting empty (`ORGANIZERS= tmp/main`). List your organizers once they have joined, and restart it.

## A round
1. **An organizer announces it,** with a catalog, a laboratory, the teams, the limits and a deadline.
   A list needs `min_depth` compounds, so a catalog with fewer gets 400 with the `field`
   `min_depth`. Those that `earlier_rounds` leaves out don't count. Stock and price don't matter.
2. **Each team seals one ranked list.** Nobody else can read it, not even the organizer.
3. **It closes** at the deadline, or when the organizer asks and every team has sealed. Any
   controls are drawn first. Teams then take turns in a seeded order, which reverses after each lap.
   On its turn a team gets the next compound on its list that the batch can hold, given the stock,
   the places, the budget and the limit for each family. If that one is a control, or a rival has
   already ordered it, sharing it is the turn.
4. **The laboratory reads the order,** which is sorted by compound, names no team and marks no
   control, and sends one result for each line. That unseals the lists, the controls and the seed
   for everyone in the round.
5. **The report credits every team that named a tested compound.** To compare them, it strikes
   untested compounds and failed measurements from each list. Teams with at least `min_depth` left
   are ranked, and the shortest of their lists sets the depth. At a depth of 10, a success earns 10
   points in first position, 9 in second, and so on down to 1.

A round is **void** for good if it closes with fewer than two lists, or no list has a compound in the
batch. Its terms, its catalog and who sealed read as before, and each team can read its own list,
without fates. Anyone else in the round gets 403 `sealed` for that list, and the seed is never
shown. The order, the report and the laboratory's results get 409 `void`.

To check the order of turns, see that the SHA-256 of the report's `seed` is the round's
`seed_sha256`, and sort the teams by the SHA-256 of `SEED:NAME`.

## Controls
Controls are compounds picked at random, which show how well guessing does. An announcement may give
`controls`, from 0, the default, to one less than `places`. They use places, money and room in their
families like any compound, and what they leave goes to the teams. A team that names one gets the
fate `shared` and the whole credit, and it's still a control.

To check the draw, check the report's `seed` as above, and sort the catalog by the SHA-256 of
`SEED/ID`, lowest first:
```sh
for id in A1 A2 E1 K1 P1; do echo "$(printf %s "$seed/$id" | sha256sum | cut -c1-64) $id"; done | sort
```
Go down that list, and take compounds until you have `controls` of them or it ends. Pass over one
that's short of stock or whose family is full, whatever its price. Stop at the first other one that
would bring their cost above their share, which is `budget_cents` × `controls` ÷ `places`, rounded
down. Those that you took have `control` true in the report.

**So a tight budget means fewer controls, or none,** and not cheaper ones. With fewer than five that
are measured, `beats_controls` is null.

## Another plate
So as not to pay twice for a compound, an announcement may give `earlier_rounds`, a list of ids of
rounds that you organized. It's empty by default. What those rounds ordered, controls included, is
left out of the new catalog, and the round is then just as if you had sent the shorter one.
- A compound whose measurement failed can be tried again, unless another listed round leaves it out.
- A void round leaves nothing out. Nor do the rounds that a listed one had listed.
- Compounds match by their exact id, whatever their price, family or structure is now.
- The catalog has to be valid as it's sent, and gets 400 if nothing is left of it. So does an id
  that's repeated, unknown or another organizer's, with a `field` such as `earlier_rounds[1]`.
- Only `reported` and `void` rounds can be listed, since one that's `open` may yet order anything,
  and one that's `testing` has a sealed order. Those get 409 `no_results`, and the `field` is the
  first such id's place. Announce again once the results are in.

## Which leads are clear
Even among equally good teams, one usually comes first. So the report also says which leads are more
than chance. **A lead that isn't clear may still be real,** since a small batch often can't tell. And
luck alone gives a clear lead about one time in forty, and in lopsided comparisons, such as a top of
five against hundreds of controls, up to about one in twenty.

A comparison gives whole weights to n measured compounds, of which s are successes. L is the sum of
the successes' weights, and Q is the sum of the squares of all the weights. The lead is clear if
n ≥ 10, L > 0 and L² × n × (n − 1) ≥ 4 × s × (n − s) × Q. That's two standard errors.
- **One ranked team against another.** Take the compounds within the depth on either list. Each
  weighs the points that a success there earns the first team, less those that it earns the second.
- **A team against the controls.** Its top is the measured compounds on its list above the first
  entry whose fate is `no_place` or `over_budget`, or on the whole list if there's none. Take the t
  compounds of the top and the c measured controls. One weighs c if it's in the top, −t if it's a
  control, and c − t if it's both. This lead is clear only if the top also has at least three
  successes, and the controls at least three misses. A compound that's in both counts in both.

| In the report | What |
|-|-|
| `controls` | Their `successes`, `misses` and `failed` |
| A compound's `control` | Whether it's one. Its `named_by` may then be empty |
| A team's `beats_controls` | Whether its lead over them is clear, even if it's unranked. Null if t or c is under 5 |
| A team's `clearly_ahead_of` | The ranked teams over which its lead is clear, in the report's order. Empty if it's unranked |
| `clear_winner` | The team that's clearly ahead of every other ranked team, if at least two are ranked. Otherwise null |

## Try it
```sh
url=http://127.0.0.1:8080
field() { sed "s/.*\"$1\":\"\([^\"]*\)\".*/\1/"; }
join() { curl -s $url/join --json "{\"name\": \"$1\", \"password\": \"a long password\"}" | field token; }
as() { token=$1 route=$2; shift 2; curl -s -w '\n' -H "Authorization: Bearer $token" "$url$route" "$@"; }
olga=$(join olga) lab=$(join lab) ann=$(join ann) bo=$(join bo)

round=/rounds/$(as $olga /rounds --json '{
  "title": "Spring plate", "lab": "lab", "teams": ["ann", "bo"], "closes_at": "2099-01-01T00:00:00Z",
  "places": 4, "budget_cents": 50000, "max_per_family": 2, "sample_mg": 2,
  "success_um": 100, "min_depth": 2,
  "catalog": [
    {"id": "A1", "family": "amides", "cost_cents": 9000, "stock_mg": 10, "structure": "CC(N)=O"},
    {"id": "A2", "family": "amides", "cost_cents": 9000, "stock_mg": 1},
    {"id": "E1", "family": "esters", "cost_cents": 12000, "stock_mg": 10},
    {"id": "K1", "family": "ketones", "cost_cents": 15000, "stock_mg": 10},
    {"id": "P1", "family": "phenols", "cost_cents": 5000, "stock_mg": 10}]}' | field id)

as $ann $round/lists --json '{"compounds": ["A1", "E1", "K1"]}'
as $bo $round/lists --json '{"compounds": ["A2", "P1", "A1"]}'
as $olga $round/close -X POST
as $lab $round/order
as $lab $round/results --json '{"results": [
  {"compound": "A1", "solubility_um": 250.5}, {"compound": "E1", "failed": true},
  {"compound": "K1", "solubility_um": 140}, {"compound": "P1", "solubility_um": 3.2}]}'
as $bo $round/report
```
Ann comes first with 3 points at a depth of 2, and Bo has 1. Both are credited with A1.

```sh
next=/rounds/$(as $olga /rounds --json '{
  "title": "Summer plate", "lab": "lab", "teams": ["ann", "bo"], "closes_at": "2099-01-01T00:00:00Z",
  "places": 4, "budget_cents": 50000, "max_per_family": 2, "sample_mg": 2,
  "success_um": 100, "min_depth": 2, "earlier_rounds": ["'${round#/rounds/}'"],
  "catalog": [
    {"id": "A1", "family": "amides", "cost_cents": 9000, "stock_mg": 10},
    {"id": "E1", "family": "esters", "cost_cents": 12000, "stock_mg": 10},
    {"id": "N1", "family": "nitriles", "cost_cents": 7000, "stock_mg": 10}]}' | field id)
as $ann $next/catalog
```
This second round's catalog is E1, which failed in the first, and N1. A1 was measured, so it's out.

## Routes
| Route | Who | What |
|-|-|-|
| `POST /join`, `/login` | Anyone | Takes a `name` and a `password`, and returns a `token` |
| `POST /logout` | A member | Ends the session |
| `POST /rounds` | A member whom `ORGANIZERS` allows | Announces a round, as its organizer |
| `GET /rounds` | A member | Their rounds, newest first. Takes `limit`, and the last page's `next` as `from` |
| `GET /rounds/:id` | Anyone in the round | The terms, who has sealed, and the `stage`: `open`, `testing`, `reported` or `void` |
| `GET /rounds/:id/catalog` | Anyone in the round | The compounds |
| `POST /rounds/:id/lists` | A team | Seals its list |
| `GET /rounds/:id/lists/:team` | That team, and after the results anyone in the round | The list. After the results, each entry has a `fate`: `ordered`, `shared`, `out_of_stock`, `no_place`, `family_full` or `over_budget` |
| `POST /rounds/:id/close` | The organizer | Closes early |
| `GET /rounds/:id/order` | The laboratory and the organizer, and after the results the teams | What to test |
| `POST /rounds/:id/results` | The laboratory | A `solubility_um` or `"failed": true` for each compound |
| `GET /rounds/:id/report` | Anyone in the round, after the results | The standings, which leads are clear, the controls, and each compound's outcome and who named it |
| `GET /healthz` | Anyone | Whether the server is up |

Amounts are in whole cents, whole milligrams, and µM to six places. A compound is a success if it
measures at least `success_um`. A refusal has an `error` code, a `message`, and a `field` if one is
at fault. A write to a round that repeats an `idempotency-key` header gets its first reply.

A round has 2 to 50 teams, and up to 10,000 compounds and 1,536 places. A list may rank the whole
catalog. A member may organize 100 rounds. A request's JSON, with its escapes, may take 10 MiB for a
round, 2 MiB for a list and 1 MiB for results.

## What's proved, and what isn't
**Proved of announcing**
- The saved catalog is the one that was sent, less what the listed rounds have measured. A failed
  measurement doesn't count.
- Nothing that a listed round has measured, or could still come to, can be named, drawn as a control
  or ordered.
- A round is saved only if each listed round is reported or void, has the same organizer, and is
  listed once.
- Which compounds are left out doesn't depend on any order or list that's still sealed.
- The saved catalog has at least `min_depth` compounds, whichever route adds the round.
- Announcing adds one round and its catalog and changes no other round's rows. If it's refused, it
  saves nothing.

**Proved of the batch**
- The limits and prices that are saved for a round are the ones that its organizer sent. Every batch
  that's saved is within that budget and those places, has nothing that's out of stock, and keeps to
  the limit for each family.
- Sealing saves a list as it was sent, and only if all its compounds are in the catalog.
- Only closing saves a batch. It's the controls and the draft of all that round's sealed lists, in
  the seed's order of turns. Each team gets the fates of its own list.
- The controls are drawn as "Controls" says, so no list changes them. They're the first compounds
  that the seed would pick if all were free, so prices decide only how many there are. They're no
  more than were asked for, keep to their share of the budget, and are all in the batch. A team that
  names one has it marked as shared.
- Closing makes a round void just when it has fewer than two lists, or none of them has a compound
  in the batch.
- Apart from the controls, the draft orders only compounds from those lists, and marks each as
  ordered on just one list. All are at the catalog's prices.
- Turns are equal, though spending may not be. A team loses a compound only if it's short of stock,
  or if the controls and earlier turns left no place, money or room in its family. By then no rival
  is more than one turn ahead. The compound's fate names a limit that did stop it.
- The order has each compound of the saved batch once, sorted by id, with its price and their total.

**Proved of the results and the report**
- The saved results are the lines that the laboratory sent. They pass their check just when each
  ordered compound has one line, with a solubility or a failure, and there are no other lines.
- Each team that sealed a list has a row in the report, with the numbers of its own list. The rows
  go by rank. Each tested compound has a row with its own result, and `named_by` has just the teams
  that named it.
- A success adds one to the credit of each list that names the compound, and of no other.
- A failed measurement is scored as if the compound had no result. It plays no part in successes,
  misses, points, ranks, the depth or a lead. It has still used its place in the batch.
- Ranked teams get their points and `successes_at_depth` at one depth, which is the greatest that
  they all reach. A team's rank is one more than the number of teams with more points, and more or
  earlier successes never earn fewer points.
- The report marks just the saved controls, and counts them by their own results.
- `beats_controls` and `clearly_ahead_of` follow the rules above, from the saved lists, fates and
  results. Two teams are never each clearly ahead of the other. `clear_winner` names a team that's
  clearly ahead of all the other ranked ones, and is null only if there's none or it has no rival.

**Proved of secrets**
- A member's id opens only the rounds that they take part in.
- Until a round's results are in, reading its terms, catalog, lists, order or report tells a team
  nothing of a rival's list, the batch, any fate or which compounds are controls. Nor do the
  refusals. For a void round, that's for good. "Where the proofs stop" says what does show.
- The same goes for the laboratory and the organizer, except that they see the order. It's made from
  the lists, so it shows them compounds that teams named, but not whose they are or how they ranked.
- The seed is read only to close a round, to hash it, and once the results are in. That it gets into
  no earlier reply or log is only tested.

**Proved of every route and job, and checked again on every change to the data**
- Terms, catalogs, sealed lists, batches, controls, fates and results never change once they're
  saved.
- Nobody has two roles in a round. A list comes from its own team before closing, and a result
  from the laboratory, with one for each compound of the batch.
- A batch is saved only if its round has at least two lists, and one of them has a compound in it.
- A void round stays void.
- A round is reported, which unseals its lists, just when it has results. One that's testing has a
  batch, and one that's open or void has none. This proof is for data that only this service has
  written.
- If the server has a list of organizers, a round is added only by a member whom one of those names
  leads to. Reading that list from `ORGANIZERS` is only tested.

**Checked at run time**
- A round is drafted or made void only at its deadline, or once it has every list. Closing tests
  that on every call, and so does the store.
- An organizer has at most 100 rounds.

**Where the proofs stop**
- They start from a member's id and end at a reply's record, and they trust the library's store.
- They're about calls that return, so they don't say that a round ever closes, or that a valid
  request is accepted.
- The proof of what reading a round tells covers the five GETs that it names, and not their timing.
- Everyone in a round sees who has sealed, and its stage, which tells whether any list has a compound
  in the batch. Prices can hint at the controls, since none of them costs more than their share.

**Only tested**
- Signing in, that each handler passes on its caller's own id and its request's own body, and the
  JSON, with the names of fates.
- That valid requests are accepted, that names lead to the right members, that only the organizer
  closes early, and which rounds `GET /rounds` lists.
- That an empty `ORGANIZERS` means nobody, and that its names match as they do in a login.
- Which refusal each request to a void round gets, and that older rounds go on as they were.
- That the terms and the catalog read back as they were saved, and in the order that they were sent.
- Which refusal a bad `earlier_rounds` or a short catalog gets, and that an unknown id gets the same
  as another's.
- That the seed is random, and that `seed_sha256`, the order of turns and the draw of controls use
  the hashes given above.
- That no other request gives away a sealed list, what it did to the batch, or the controls, apart
  from the gaps above.
- That L between two teams is the difference of their points, and how often luck gives a clear lead.
- Which of the teams that named a compound has it marked as ordered.
- Closing at the deadline, callers who race, crashes and disk faults, the largest round, and more
  data than fits in memory.

The draw, the draft, the standings and the leads are also tested against plain models.

## Older builds
**Take a backup before you upgrade,** since there may be no way back. Data from a build that kept
its tables in memory is moved to disk at the first start, and that build can't open it again. Nor
can a build with no `void` stage open data that has a void round, or a build with no controls open
data that this one has written.

The rules and the proofs are about changes from now on. An old round keeps its terms, its catalog
and any batch and controls. If it's still open it closes by today's rules, and since reports are
worked out as they're read, they all follow today's rules too.
- A round that closed before there was a `void` stage may have been drafted from one list, and can
  still get its results. Or it may be reported with an empty batch and no word from its laboratory.
- A round from before there were controls has `controls` 0.
- An older draw passed over a compound that would bring the cost above the share, and went on down
  the list. With a tight budget its controls are mostly the cheapest compounds, so a lead over them
  may only reflect price. A report doesn't say which draw it had.
- A round could once list one that was `open` or `testing`, so both may pay for the same compound.
  Its catalog can give a testing round's order away until those results are in, and so can that of
  a new round that lists it.
- A round may have fewer compounds than its `min_depth`, and then becomes void at its deadline.
