// The laboratory's order.
import json { Json }
import server/http { Request, SignedIn }
import server/verbs { Verbs }
import /src/access
import /src/plate { Batch }
import /src/state { database }

pub fn add_routes(edit router: http.Router<Text>) {
  router.read("GET /rounds/:id/order", show_order)
}

data OrderLine is Json { compound: Text, structure: Text, cost_cents: Int }
data Order is Json { sample_mg: Int, total_cents: Int, lines: List<OrderLine> }

fn show_order(caller: SignedIn<Text>, request: Request, id: Str) -> Order {
  database.read(request, state => {
    viewer = access.viewer_for(state, caller.id, id)
    lines = order_lines(access.batch(state, viewer))
    Order {
      sample_mg: viewer.round.terms.limits.sample_mg,
      total_cents: lines.sum(line => line.cost_cents),
      lines,
    }
  })
}

// The lines go by id, since the order in which they were drafted would tell whose they are.
fn order_lines(batch: Batch) -> List<OrderLine> {
  lines = batch.map((code, compound) => {
    OrderLine { compound: code, structure: compound.structure, cost_cents: compound.cost_cents }
  })

  lines.sorted_by(line => line.compound[..])
}
