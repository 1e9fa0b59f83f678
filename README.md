# One Shared Test Plate

Several teams each believe that their method best predicts which compounds will dissolve well, but
the laboratory can test only one batch. This HTTP service merges their sealed lists into one
affordable batch, and then credits each team for the results.

## A round
1. **An organizer announces it,** with a catalog, a laboratory, the teams, limits and a deadline.
2. **Each team seals one ranked list.** Nobody else can read it, not even the organizer.
3. **It closes** at the deadline, or when the organizer asks and every team has sealed. Teams then
   take turns in an order that comes from a secret seed, and reverses after each lap. On its turn a
   team gets the next compound on its list that the batch can hold. If that one is already in the
   batch, sharing it is the turn.
4. **The laboratory reads the order,** which is sorted by compound and names no team, and sends one
   result for each line. That unseals the round for everyone in it.
5. **The report credits every team that named a tested compound.** To compare them, it strikes
   untested compounds and failed measurements from each list. Teams with at least `min_depth` left
   are ranked, and the shortest of their lists sets the depth. At a depth of 10, a success earns 10
   points in first position, 9 in second, and so on down to 1.

A round is **void** for good if it closes with fewer than two lists, or no list has a compound in
the batch. It's never unsealed. Its terms and catalog still read, but a list gets 403 `sealed` for
all but its own team, and the order, the results and the report get 409 `void`.

## Try it
Build and start the server, which listens on 127.0.0.1:8080 and keeps its data in data/.

    stet build
    tmp/main

Then run a whole round from another terminal.
```sh
url=http://127.0.0.1:8080
field() { sed "s/.*\"$1\":\"\([^\"]*\)\".*/\1/"; }
join() { curl -s $url/join --json "{\"name\": \"$1\", \"password\": \"a long password\"}" | field token; }
as() { token=$1 route=$2; shift 2; curl -s -w '\n' -H "Authorization: Bearer $token" "$url$route" "$@"; }
olga=$(join olga) lab=$(join lab) ann=$(join ann) bo=$(join bo)

round=/rounds/$(as $olga /rounds --json '{
  "title": "Spring plate", "lab": "lab", "teams": ["ann", "bo"], "closes_at": "2099-01-01T00:00:00Z",
  "places": 4, "budget_cents": 50000, "max_per_family": 2, "sample_mg": 2,
  "success_um": 100, "min_depth": 2,
  "catalog": [
    {"id": "A1", "family": "amides", "cost_cents": 9000, "stock_mg": 10, "structure": "CC(N)=O"},
    {"id": "A2", "family": "amides", "cost_cents": 9000, "stock_mg": 1},
    {"id": "E1", "family": "esters", "cost_cents": 12000, "stock_mg": 10},
    {"id": "K1", "family": "ketones", "cost_cents": 15000, "stock_mg": 10},
    {"id": "P1", "family": "phenols", "cost_cents": 5000, "stock_mg": 10}]}' | field id)

as $ann $round/lists --json '{"compounds": ["A1", "E1", "K1"]}'
as $bo $round/lists --json '{"compounds": ["A2", "P1", "A1"]}'
as $olga $round/close -X POST
as $lab $round/order
as $lab $round/results --json '{"results": [
  {"compound": "A1", "solubility_um": 250.5}, {"compound": "E1", "failed": true},
  {"compound": "K1", "solubility_um": 140}, {"compound": "P1", "solubility_um": 3.2}]}'
as $bo $round/report
```
A2 is short of stock, so the order is A1, E1, K1 and P1. Ann comes first with 3 points at a depth of
2, and Bo has 1. Both are credited with A1.

## An announcement's fields
| Field | Meaning | Limits |
|-|-|-|
| `title` | The round's name | 1 to 200 bytes, and not blank |
| `lab`, `teams` | The members who test and who compete | 2 to 50 teams. Nobody has two roles, the organizer included |
| `closes_at` | The deadline, in RFC 3339 | In the future, and before the year 10000 in UTC |
| `places` | The most compounds in the batch | 1 to 1,536 |
| `budget_cents` | The most that the batch may cost | 0 to 10¹² |
| `max_per_family` | The most compounds of one family in the batch | 1 to 1,536 |
| `sample_mg` | The stock that one test needs | 1 to 10⁹ |
| `success_um` | The least solubility that's a success, in µM | 0 to 10⁹, to six decimal places |
| `min_depth` | The shortest list allowed, and the measured compounds that a team needs to be ranked | 1 to `places`, and no more than the catalog has left, in stock or not |
| `controls` | Optional. How many compounds to pick at random | 0, the default, to one less than `places` |
| `earlier_rounds` | Optional. Rounds whose measured compounds to leave out | Ids of your own `reported` or `void` rounds, once each |
| `catalog` | The compounds, each with the fields below | 1 to 10,000 |
| `id`, `family` | A unique name, and one that similar compounds share | 1 to 64 printable ASCII characters, with no spaces. Case matters |
| `cost_cents` | The price of one test | 0 to 10¹² |
| `stock_mg` | How much there is | 0 to 10⁹ |
| `structure` | Optional. Text for people and models to read, such as SMILES | Up to 500 bytes |

Every number but `success_um` is whole. An unknown field gets 400, and so does a value outside its
limits, except for a listed round that hasn't ended.

**A member may organize 100 rounds for life,** and void ones count. The next gets 409 `conflict`.

## Routes
| Route | Who | What |
|-|-|-|
| `POST /join`, `/login` | Anyone | Takes a `name` and a `password`, and returns a `token` |
| `POST /logout` | A member | Ends that token's session |
| `POST /rounds` | A member whom `ORGANIZERS` allows | Announces a round |
| `GET /rounds` | A member | Their rounds, newest first. Takes a `limit` of 1 to 200, which is 50 by default, and the last page's `next` as `from` |
| `GET /rounds/:id` | Anyone in the round | The terms, who has sealed, and the `stage`: `open`, `testing`, `reported` or `void` |
| `GET /rounds/:id/catalog` | Anyone in the round | The compounds |
| `POST /rounds/:id/lists` | A team | Seals its list, which may rank the whole catalog |
| `GET /rounds/:id/lists/:team` | That team, and after the results anyone in the round | The list. After the results, each entry has a `fate`: `ordered`, `shared`, `out_of_stock`, `no_place`, `family_full` or `over_budget` |
| `POST /rounds/:id/close` | The organizer | Closes early |
| `GET /rounds/:id/order` | The laboratory and the organizer, and after the results the teams | What to test |
| `POST /rounds/:id/results` | The laboratory | A `solubility_um` or `"failed": true` for each compound |
| `GET /rounds/:id/report` | Anyone in the round, after the results | The standings, the seed, and each compound's outcome and who named it |
| `GET /healthz` | Anyone | Whether the server is up |

A refusal has an `error` code, a `message`, and a `field` if one is at fault. A write to a round
that repeats its caller's `idempotency-key` header gets the first reply, or 409 `key_reused` if the
request differs. A body may take 10 MiB for a round, 2 MiB for a list and 1 MiB for results.

## Running it
`HOST`, `PORT` and `DATA` change the address and the data folder, and `HOSTS` lists the names that
the server answers to.

**The largest round needs 256 MB of memory,** for 50 teams that each rank 10,000 compounds. With
`STET_MEMORY=128M`, closing it got 507 and it stayed `open`, and with 256M it closed. If all 50 read
its report at once, most got 503 with 256M, and none with 1G.

`ORGANIZERS=olga,pat` lets only those members announce, and others get 403 `not_organizer`. It's
read at the start, its names match as in a login and can't have commas, and existing rounds go on
whatever it says. If it isn't set, anyone may announce, so a stranger can fill the disk, or collect
lists by copying a round under a name that looks like its organizer's.

**A listed name belongs to whoever joins under it first.** So start a public service with the
setting empty (`ORGANIZERS= tmp/main`), which means nobody. List your organizers once they have
joined, and restart it.

## Another plate
So as not to pay twice for a compound, list your last rounds in `earlier_rounds`. What they
measured, controls included, is left out, just as if you had sent the shorter catalog.
```sh
next=/rounds/$(as $olga /rounds --json '{
  "title": "Summer plate", "lab": "lab", "teams": ["ann", "bo"], "closes_at": "2099-01-01T00:00:00Z",
  "places": 4, "budget_cents": 50000, "max_per_family": 2, "sample_mg": 2,
  "success_um": 100, "min_depth": 2, "earlier_rounds": ["'${round#/rounds/}'"],
  "catalog": [
    {"id": "A1", "family": "amides", "cost_cents": 9000, "stock_mg": 10},
    {"id": "E1", "family": "esters", "cost_cents": 12000, "stock_mg": 10},
    {"id": "N1", "family": "nitriles", "cost_cents": 7000, "stock_mg": 10}]}' | field id)
as $ann $next/catalog
```
This catalog is E1 and N1, since A1 was measured and E1 failed. Compounds match by their exact id
alone. A void round leaves nothing out, and nor do the rounds that a listed one had listed. Listing
a round that's `open` or `testing` gets 409 `no_results`.

## Controls and the seed
Controls are compounds picked at random before the first turn, which show how well guessing does.
They use places, money and room in their families like any compound, and the order doesn't mark
them. A team that names one gets the fate `shared` and the whole credit. The report marks each as a
`control`, and counts their outcomes in `controls`.

After the results, anyone in the round can check the seed, the turns and the draw. The SHA-256 of
the report's `seed` is the round's `seed_sha256`. Teams take turns by the SHA-256 of `SEED:NAME`,
lowest first, and the draw sorts the catalog by that of `SEED/ID`.
```sh
seed=$(as $bo $round/report | field seed)
for id in A1 A2 E1 K1 P1; do echo "$(printf %s "$seed/$id" | sha256sum | cut -c1-64) $id"; done | sort
```
The draw goes down that list until it has `controls` compounds. It passes over one that's short of
stock or whose family is full. It stops at the first other one that would bring their cost above
their share, which is `budget_cents` × `controls` ÷ `places`, rounded down. **So a tight budget
means fewer controls, or none,** and not cheaper ones.

## Which leads are clear
Even among equally good teams, one usually comes first. So the report also says which leads are more
than chance. **A lead that isn't clear may still be real,** since a small batch often can't tell.
Luck alone gives a clear lead about one time in forty, and up to about one in twenty in a lopsided
comparison, such as five compounds against hundreds of controls.

A comparison gives whole weights to n measured compounds, of which s are successes. L is the sum of
the successes' weights, and Q is the sum of the squares of all the weights. The lead is clear if
n ≥ 10, L > 0 and L² × n × (n − 1) ≥ 4 × s × (n − s) × Q. That's two standard errors.
- **`clearly_ahead_of`** names the ranked teams that a ranked team clearly leads, in the report's
  order. It takes the compounds within the depth on either list. Each weighs the points that a
  success there earns the team, less those that it earns the rival.
- **`clear_winner`** is the team that clearly leads every other ranked team. It's null if there's
  none, or fewer than two are ranked.
- **`beats_controls`** compares any team's top with the controls. The top is the t measured
  compounds on its list above any entry whose fate is `no_place` or `over_budget`, and there are c
  measured controls. A compound weighs c if it's in the top, −t if it's a control, and c − t if it's
  both. The top also needs three successes, and the controls three misses, where a compound that's
  in both counts in both. It's null if t or c is under 5.

## What's proved, and what's only tested
`stet prove` checks the proofs, and `stet test --scripts` runs the tests.

**Proved**
- **Announcing** saves the limits that were sent, and the catalog that was sent less what the listed
  rounds measured. Those rounds have ended and are the organizer's own, so nothing that they measure
  can be named, drawn or ordered. It changes no other round, and a refusal saves nothing.
- **Sealing** saves a list as it was sent, and only if all its compounds are in the catalog.
- **Every batch** keeps to its budget, places, stock and limit for each family. It's the controls
  and the draft of all the sealed lists in the seed's order, at the catalog's prices. Each compound
  is in the order once, and but for the controls is marked as ordered on just one list.
- **The controls** are drawn as described, so no list changes them, and prices decide only how many
  there are.
- **Turns are equal,** though spending may not be. A team loses a compound only to its stock, the
  controls or earlier turns, and its fate names a limit that did stop it.
- **Closing** makes a round void just when the rule above says so.
- **Results** are saved as they were sent, and pass their check just when each ordered compound has
  one valid line and there are no others.
- **The report's** credit, depth, points, ranks, controls and leads follow the rules above, from the
  round's saved rows. A failed measurement is scored as if it had no result. More or earlier
  successes never earn fewer points, and two teams are never each clearly ahead of the other.
- **Secrets are kept.** A member's id opens only their own rounds. Until the results are in, reading
  a round's terms, catalog, lists, order or report tells a team nothing of a rival's list, the
  batch, the fates or the controls, even by a refusal. The same goes for the laboratory and the
  organizer, except that they see the order. No new catalog depends on anything that's sealed.
- **No route or job** can change saved terms, catalogs, lists, drafts or results, give anyone two
  roles, reopen a void round, or add a round for an unlisted organizer or with fewer compounds than
  `min_depth`. A list comes only from its team before closing, and results only from the laboratory.
  On data that only this service wrote, a round is unsealed just when it has results.

**Checked as it runs.** Every closing checks that its round has reached its deadline or has every
list, and every change checks the limit of 100 rounds.

**Where the proofs stop.** They start from a member's id, end at a reply's record, and trust the
library's store. They don't say that a round ever closes or that a valid request is accepted, and
they don't cover timing. Everyone in a round sees who has sealed and whether it's void, and prices
can hint at the controls.

**Only tested**
- Signing in, reading `ORGANIZERS`, finding members by name, the JSON, and that each handler passes
  on its own caller and body.
- That valid requests are accepted, which refusal each bad one gets, that only the organizer closes
  early, and which rounds `GET /rounds` lists.
- That the terms and the catalog read back as they were sent, the order of teams that tie, and which
  of the teams that named a compound has it marked as ordered.
- That the seed is random, is hashed as described, and gets into no early reply or log, and that no
  other request gives away a secret.
- That L between two teams is the difference of their points, and how often luck gives a clear lead.
- Closing at the deadline, callers who race, crashes and disk faults, data from older builds, the
  largest round, and more data than fits in memory.

The draw, the draft, the standings and the leads are also tested against plain models.

## Older builds
**Take a backup before you upgrade,** since there may be no way back. Data from a build that kept
its tables in memory is moved to disk at the first start, and that build can't open it again. Nor
can a build with no `void` stage open data that has a void round, or a build with no controls open
data that this one has written.

The rules and the proofs are about changes from now on. An old round keeps its terms, its catalog
and any batch and controls. If it's still open it closes by today's rules, and since reports are
worked out as they're read, they all follow today's rules too.
- A round that closed before there was a `void` stage may have been drafted from one list, and can
  still get its results. Or it may be reported with an empty batch and no word from its laboratory.
- A round from before there were controls has `controls` 0.
- An older draw passed over a compound that would bring the cost above the share, and went on down
  the list. With a tight budget its controls are mostly the cheapest compounds, so a lead over them
  may only reflect price. A report doesn't say which draw it had.
- A round could once list one that was `open` or `testing`, so both may pay for the same compound.
  Its catalog can give a testing round's order away until those results are in, and so can that of
  a new round that lists it.
- A round may have fewer compounds than its `min_depth`, and then becomes void at its deadline.
