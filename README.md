# One Shared Test Plate

An HTTP service that merges rival teams' sealed lists of promising compounds into one affordable
laboratory batch, and then credits each team for the results.

    stet build
    tmp/main

It listens on 127.0.0.1:8080 and keeps its data in data/. `HOST`, `PORT` and `DATA` change those,
and `HOSTS` lists the names that it answers to.

## A round
1. **An organizer announces it,** with a catalog, a laboratory, the teams, the limits and a deadline.
2. **Each team seals one ranked list.** Nobody else can read it, not even the organizer.
3. **It closes** at the deadline, or when the organizer asks and every team has sealed. Teams then
   take turns in a seeded order, which reverses after each lap. On its turn a team gets the next
   compound on its list that the batch can hold, given the stock, the places, the budget and the
   limit for each family. If a rival has already ordered that one, sharing it is the turn.
4. **The laboratory reads the order,** which is sorted by compound and names no team, and sends one
   result for each line. That unseals the lists and the seed for everyone in the round.
5. **The report credits every team that named a tested compound.** To compare them, it strikes
   untested compounds and failed measurements from each list. Teams with at least `min_depth` left
   are ranked, and the shortest of their lists sets the depth. At a depth of 10, a success earns 10
   points in first position, 9 in second, and so on down to 1.

To check the order of turns, see that the SHA-256 of the report's `seed` is the round's
`seed_sha256`, and sort the teams by the SHA-256 of `SEED:NAME`.

## Try it
```sh
url=http://127.0.0.1:8080
field() { sed "s/.*\"$1\":\"\([^\"]*\)\".*/\1/"; }
join() { curl -s $url/join --json "{\"name\": \"$1\", \"password\": \"a long password\"}" | field token; }
as() { token=$1 route=$2; shift 2; curl -s -w '\n' -H "Authorization: Bearer $token" "$url$route" "$@"; }
olga=$(join olga) lab=$(join lab) ann=$(join ann) bo=$(join bo)

round=/rounds/$(as $olga /rounds --json '{
  "title": "Spring plate", "lab": "lab", "teams": ["ann", "bo"], "closes_at": "2099-01-01T00:00:00Z",
  "places": 4, "budget_cents": 50000, "max_per_family": 2, "sample_mg": 2,
  "success_um": 100, "min_depth": 2,
  "catalog": [
    {"id": "A1", "family": "amides", "cost_cents": 9000, "stock_mg": 10, "structure": "CC(N)=O"},
    {"id": "A2", "family": "amides", "cost_cents": 9000, "stock_mg": 1},
    {"id": "E1", "family": "esters", "cost_cents": 12000, "stock_mg": 10},
    {"id": "K1", "family": "ketones", "cost_cents": 15000, "stock_mg": 10},
    {"id": "P1", "family": "phenols", "cost_cents": 5000, "stock_mg": 10}]}' | field id)

as $ann $round/lists --json '{"compounds": ["A1", "E1", "K1"]}'
as $bo $round/lists --json '{"compounds": ["A2", "P1", "A1"]}'
as $olga $round/close -X POST
as $lab $round/order
as $lab $round/results --json '{"results": [
  {"compound": "A1", "solubility_um": 250.5}, {"compound": "E1", "failed": true},
  {"compound": "K1", "solubility_um": 140}, {"compound": "P1", "solubility_um": 3.2}]}'
as $bo $round/report
```
Ann comes first with 3 points at a depth of 2, and Bo has 1. Both are credited with A1.

## Routes
| Route | Who | What |
|-|-|-|
| `POST /join`, `/login` | Anyone | Takes a `name` and a `password`, and returns a `token` |
| `POST /logout` | A member | Ends the session |
| `POST /rounds` | A member | Announces a round, as its organizer |
| `GET /rounds` | A member | Their rounds, newest first. Takes `limit`, and the last page's `next` as `from` |
| `GET /rounds/:id` | Anyone in the round | The terms, who has sealed, and the `stage`: `open`, `testing` or `reported` |
| `GET /rounds/:id/catalog` | Anyone in the round | The compounds |
| `POST /rounds/:id/lists` | A team | Seals its list |
| `GET /rounds/:id/lists/:team` | That team, and after the results anyone in the round | The list. After the results, each entry has a `fate`: `ordered`, `shared`, `out_of_stock`, `no_place`, `family_full` or `over_budget` |
| `POST /rounds/:id/close` | The organizer | Closes early |
| `GET /rounds/:id/order` | The laboratory and the organizer, and after the results the teams | What to test |
| `POST /rounds/:id/results` | The laboratory | A `solubility_um` or `"failed": true` for each compound |
| `GET /rounds/:id/report` | Anyone in the round, after the results | The standings, and each compound's outcome and who named it |
| `GET /healthz` | Anyone | Whether the server is up |

Amounts are in whole cents, whole milligrams, and µM to six places. A compound is a success if it
measures at least `success_um`. A refusal has an `error` code, a `message`, and a `field` if one is
at fault. A write to a round that repeats an `idempotency-key` header gets its first reply.

A round has 2 to 50 teams, and up to 10,000 compounds and 1,536 places. A list may rank the whole
catalog. A member may organize 100 rounds.

## What's proved, and what isn't
**Proved**
- The batch that closing saves is within the round's budget and places, has nothing that's out of
  stock, and keeps to the limit for each family.
- The draft orders only compounds from the lists that it's given, at the catalog's prices, and
  leaves one out only if the batch couldn't hold it too.
- If one of a team's compounds is marked `no_place`, no rival has taken more than one place beyond
  the number of compounds that the team got.
- The order's lines have each compound of the batch once, sorted by id, and add up to its cost.
- A success adds one to the credit of each list that names the compound, and of no other.
- A failed measurement leaves all successes, misses, points and ranks, and the depth, as they would
  be had the compound not been tested.
- Ranked teams are scored at one depth, which is the greatest that they all reach. More points
  means a better rank, and more or earlier successes never earn fewer points.
- A member's id opens only the rounds that they take part in. Until the results are in, it doesn't
  open another team's list or any list's fates, and a team's id doesn't open the batch.

**Checked on every change to the data**
- Terms, catalogs, sealed lists, batches and results never change, and a round counts as reported
  only once it has results.
- A list comes from its own team before closing, the draft waits for the deadline or for every list,
  and the laboratory gives one result for each compound.

**Only tested**
- That the routes pass those proved functions the caller's own id and the round's own lists, and
  put their answers in the replies.
- The order of turns, the exact picks, the number of each rank, and the reason that's given for
  leaving a compound out. The draft and the comparison are both tested against plain models.
- That replies don't give away a sealed list, closing at the deadline, callers who race, crashes and
  disk faults, and the largest round.
