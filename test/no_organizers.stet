// Starts the built server with ORGANIZERS set but empty, which has to mean nobody and not anyone.
// A scene can't do that, since to it "NAME=" unsets the variable.
import exec
import json { Json }
import settings
import web

data Login is Json { name: Text, password: Text }

const terms = """
  \{"title": "A plate", "lab": "lab", "teams": ["ann", "bo"], "closes_at": "9999-01-01T00:00:00Z",
   "places": 1, "budget_cents": 1, "max_per_family": 1, "sample_mg": 1, "success_um": 100,
   "min_depth": 1, "catalog": [\{"id": "C1", "family": "F", "cost_cents": 1, "stock_mg": 1}]}
  """

fn start(variables: List<exec.EnvVar>) -> exec.Child {
  program = settings.program("PROGRAM") else panic("PROGRAM isn't set")
  options = exec.Start {
    output: :pipe,
    error: :inherit,
    settings: variables,
    overrides: exec.any_environment(),
  }

  :started(server) = exec.start(program, options) else panic("the server didn't start")
  if Exec.stream(server, :output)?.next() is none { panic("the server didn't start") }
  server
}

fn join(name: Str) -> web.Client {
  url = settings.url("URL") else panic("URL isn't set")
  guest = web.Client { site: web.site(url) }
  login = json.encode(Login { name, password: "a long password" })
  token = json.parse(guest.post("/join", :json(login)).body).at("token").text()
  web.Client { ..guest, auth: web.bearer_from_secret(copy token, url) }
}

fn expect_refusal(member: web.Client) {
  request = web.Request { method: "POST", body: :json(terms) }
  :response(reply) = member.send("/rounds", request) else panic("the server didn't answer")
  if reply.status != 403 or json.parse(reply.body).at("error").text() != "not_organizer" {
    panic("an announcement wasn't refused")
  }
}

fn main() {
  var server = start([])
  (olga, lab, ann, bo) = (join("olga"), join("lab"), join("ann"), join("bo"))
  id = json.parse(olga.post("/rounds", :json(terms)).body).at("id").text()

  _ = exec.stop(server, :term, 10s)
  server = start([exec.EnvVar { name: "ORGANIZERS", value: "" }])
  expect_refusal(olga)
  expect_refusal(join("dee"))

  // The round that Olga had announced goes on.
  for team in [ann, bo] {
    _ = team.post("/rounds/{id}/lists", :json(`{"compounds": ["C1"]}`))
  }

  _ = olga.post("/rounds/{id}/close", :empty)
  _ = lab.post("/rounds/{id}/results", :json(`{"results": [{"compound": "C1", "failed": true}]}`))
  if exec.stop(server, :term, 10s) is not :exited(0) { panic("the server didn't stop cleanly") }
}
