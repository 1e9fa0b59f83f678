// Starts the built server with ORGANIZERS set but empty, which has to mean nobody and not anyone.
// A scene can't do that, since to it "NAME=" unsets the variable.
import exec
import json
import web
import ./built_server { join, start, stop_cleanly }

const terms = """
  \{"title": "A plate", "lab": "lab", "teams": ["ann", "bo"], "closes_at": "9999-01-01T00:00:00Z",
   "places": 1, "budget_cents": 1, "max_per_family": 1, "sample_mg": 1, "success_um": 100,
   "min_depth": 1, "catalog": [\{"id": "C1", "family": "F", "cost_cents": 1, "stock_mg": 1}]}
  """

fn expect_refusal(member: web.Client) {
  request = web.Request { method: "POST", body: :json(terms) }
  :response(reply) = member.send("/rounds", request) else panic("the server didn't answer")
  if reply.status != 403 or json.parse(reply.body).at("error").text() != "not_organizer" {
    panic("an announcement wasn't refused")
  }
}

fn main() {
  var server = start([])
  (olga, lab, ann, bo) = (join("olga"), join("lab"), join("ann"), join("bo"))
  id = json.parse(olga.post("/rounds", :json(terms)).body).at("id").text()

  _ = exec.stop(server, :term, 10s)
  server = start([exec.EnvVar { name: "ORGANIZERS", value: "" }])
  expect_refusal(olga)
  expect_refusal(join("dee"))

  // The round that Olga had announced goes on.
  for team in [ann, bo] {
    _ = team.post("/rounds/{id}/lists", :json(`{"compounds": ["C1"]}`))
  }

  _ = olga.post("/rounds/{id}/close", :empty)
  _ = lab.post("/rounds/{id}/results", :json(`{"results": [{"compound": "C1", "failed": true}]}`))
  stop_cleanly(server)
}
