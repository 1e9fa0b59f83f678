// The laboratory's order, and its results.
import error
import json { Json }
import server/http { Request, Response, SignedIn }
import server/private_rows { Private }
import server/verbs { Verbs }
import /src/access
import /src/measurement { Measurement, Results }
import /src/plate { Batch, total_cost }
import /src/round { Round, Solubility }
import /src/state { database, State }
import ./refusals { bad_field }

pub fn add_routes(edit router: http.Router<Text>) {
  router.read("GET /rounds/:id/order", show_order)
  router.with(http.Options { max_body: 1 << 20 }, group => {
    group.write("POST /rounds/:id/results", record_results)
  })
}

pub data OrderLine is Json { compound: Text, structure: Text, cost_cents: Int }
pub data Order is Json { sample_mg: Int, total_cents: Int, lines: List<OrderLine> }

fn show_order(caller: SignedIn<Text>, request: Request, id: Str) -> Order {
  database.read(request, state => order_for(state, caller.id, id))
}

pub fn order_for(state: State, member_id: Str, id: Str) -> Order {
  claim if succeeds {
    state.saved_batch(id) is some(batch)
      and are_lines_of(result.lines, batch)
      and result.total_cents == total_cost(batch)
      and result.sample_mg == state.saved_round(id)?.terms.limits.sample_mg
  }

  viewer = access.viewer_for(state, member_id, id)
  lines = order_lines(access.batch(state, viewer))
  Order {
    sample_mg: viewer.round.terms.limits.sample_mg,
    total_cents: lines.sum(line => line.cost_cents),
    lines,
  }
}

// Whether each compound of the batch has one line, with its own structure and price, and the lines
// go by id.
spec fn are_lines_of(lines: [OrderLine], batch: Batch) -> Bool {
  lines.size == batch.size
    and (every line in lines {
      batch.get(line.compound) is some(compound)
        and line.structure == compound.structure
        and line.cost_cents == compound.cost_cents
    })
    and every at in 1..lines.size { lines[at - 1].compound < lines[at].compound }
}

// The lines go by id, since the order in which they were drafted would tell whose they are.
fn order_lines(batch: Batch) -> List<OrderLine> {
  claim are_lines_of(result, batch) and result.sum(line => line.cost_cents) == total_cost(batch)

  lines = batch.map((code, compound) => {
    OrderLine { compound: code, structure: compound.structure, cost_cents: compound.cost_cents }
  })

  lines.sorted_by(line => line.compound[..])
}

data ResultLine is Json { compound: Text, solubility_um: Solubility? = none, failed: Bool = false }
data NewResults is Json { results: List<ResultLine> }

// The results come all at once, because they unseal the lists. After that the laboratory is no
// longer blind, so it can't add to them or correct them.
fn record_results(caller: SignedIn<Text>, request: Request, id: Str, new: NewResults) -> Response {
  database.write(request, caller, (state, tx) => {
    save_results(edit state, tx.user_id, id, new.results)
    http.empty(204)
  })
}

fn save_results(edit state: State, member_id: Str, id: Str, lines: [ResultLine]) {
  claim if succeeds {
    state.saved_results(id) is some(saved) and are_as_sent(saved, lines)
  }

  viewer = access.viewer_for(state, member_id, id)
  viewer.require_role(:lab)
  if viewer.round.stage is :reported {
    fail error.conflict("the results are already in", code: "reported")
  }

  results = results_for(access.batch(state, viewer), lines)
  state.results.insert(id, Private(id, results))
  state.rounds.put(id, Private(id, Round { ..viewer.round, stage: :reported }))
}

// Whether these results are the lines that were sent, and no others. A failure has no solubility,
// so it can't be taken for a low one.
spec fn are_as_sent(results: Results, lines: [ResultLine]) -> Bool {
  results.size == lines.size and every line in lines {
    match results.get(line.compound) {
      some(:measured(solubility)) => line.solubility_um == solubility and not line.failed
      some(:failed) => line.failed and line.solubility_um is none
      none => false
    }
  }
}

// Fails unless there's exactly one line for each compound in the batch.
fn results_for(batch: Batch, lines: [ResultLine]) -> Results {
  claim if succeeds {
    result.size == batch.size and every code, _ in batch { result.has(code) }
  }

  claim if succeeds { are_as_sent(result, lines) }

  // A laboratory that answers the order properly is never refused.
  claim succeeds
    == (lines.size == batch.size
      and lines.all_distinct(line => line.compound)
      and every line in lines {
        batch.has(line.compound) and line.failed == (line.solubility_um is none)
      })

  var results = Results()
  for at, line in lines {
    invariant every code, _ in results { batch.has(code) }
    invariant are_as_sent(results, lines[..at])
    invariant every code, _ in results {
      any done in 0..at { lines[done].compound == code }
    }

    invariant lines[..at].all_distinct(done => done.compound)

    field = "results[{at}]"
    if not batch.has(line.compound) { fail bad_field(field, "this compound wasn't ordered") }
    if results.has(line.compound) { fail bad_field(field, "this compound already has a result") }
    results[line.compound] = line.measurement()
      else fail bad_field(field, "a result has solubility_um or failed: true, and not both")
  }

  proof pigeonhole(results.keys(), code => code, batch.keys())
  if results.size < batch.size {
    fail bad_field("results", "every ordered compound needs a result")
  }

  results
}

fn ResultLine.measurement(self) -> Measurement? {
  match (@solubility_um, @failed) {
    (some(solubility), false) => :measured(solubility)
    (none, true) => :failed
    (some(_), true) | (none, false) => none
  }
}
