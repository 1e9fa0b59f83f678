// The laboratory's order, and its results.
import error
import json { Json }
import server/http { Request, Response, SignedIn }
import server/private_rows { Private }
import server/verbs { Verbs }
import /src/access
import /src/measurement { Measurement, Results }
import /src/plate { Batch, total_cost }
import /src/round { Round, Solubility }
import /src/state { database }
import ./refusals { bad_field }

pub fn add_routes(edit router: http.Router<Text>) {
  router.read("GET /rounds/:id/order", show_order)
  router.with(http.Options { max_body: 1 << 20 }, group => {
    group.write("POST /rounds/:id/results", record_results)
  })
}

data OrderLine is Json { compound: Text, structure: Text, cost_cents: Int }
data Order is Json { sample_mg: Int, total_cents: Int, lines: List<OrderLine> }

fn show_order(caller: SignedIn<Text>, request: Request, id: Str) -> Order {
  database.read(request, state => {
    viewer = access.viewer_for(state, caller.id, id)
    lines = order_lines(access.batch(state, viewer))
    Order {
      sample_mg: viewer.round.terms.limits.sample_mg,
      total_cents: lines.sum(line => line.cost_cents),
      lines,
    }
  })
}

// The lines go by id, since the order in which they were drafted would tell whose they are.
fn order_lines(batch: Batch) -> List<OrderLine> {
  claim result.size == batch.size and result.sum(line => line.cost_cents) == total_cost(batch)
  claim every line in result { batch.has(line.compound) }
  claim every at in 1..result.size { result[at - 1].compound < result[at].compound }

  lines = batch.map((code, compound) => {
    OrderLine { compound: code, structure: compound.structure, cost_cents: compound.cost_cents }
  })

  lines.sorted_by(line => line.compound[..])
}

data ResultLine is Json { compound: Text, solubility_um: Solubility? = none, failed: Bool = false }
data NewResults is Json { results: List<ResultLine> }

// The results come all at once, because they unseal the lists. After that the laboratory is no
// longer blind, so it can't add to them or correct them.
fn record_results(caller: SignedIn<Text>, request: Request, id: Str, new: NewResults) -> Response {
  database.write(request, caller, (state, tx) => {
    viewer = access.viewer_for(state, tx.user_id, id)
    viewer.require_role(:lab)
    if viewer.round.stage is :reported {
      fail error.conflict("the results are already in", code: "reported")
    }

    results = results_for(access.batch(state, viewer), new.results)
    state.results.insert(id, Private(id, results))
    state.rounds.put(id, Private(id, Round { ..viewer.round, stage: :reported }))
    http.empty(204)
  })
}

// Fails unless there's exactly one line for each compound in the batch.
fn results_for(batch: Batch, lines: [ResultLine]) -> Results {
  claim if succeeds {
    result.size == batch.size and every code, _ in batch { result.has(code) }
  }

  var results = Results()
  for at, line in lines {
    invariant every code, _ in results { batch.has(code) }

    field = "results[{at}]"
    if not batch.has(line.compound) { fail bad_field(field, "this compound wasn't ordered") }
    if results.has(line.compound) { fail bad_field(field, "this compound already has a result") }
    results[line.compound] = line.measurement()
      else fail bad_field(field, "a result has solubility_um or failed: true, and not both")
  }

  proof pigeonhole(results.keys(), code => code, batch.keys())
  if results.size < batch.size {
    fail bad_field("results", "every ordered compound needs a result")
  }

  results
}

fn ResultLine.measurement(self) -> Measurement? {
  match (@solubility_um, @failed) {
    (some(solubility), false) => :measured(solubility)
    (none, true) => :failed
    (some(_), true) | (none, false) => none
  }
}
