// Starting, joining and stopping the built server, for the scripts in this folder. It has no main,
// so it isn't run as a script itself.
import exec
import json { Json }
import settings
import web

data Login is Json { name: Text, password: Text }

// Returns once the server is listening.
pub fn start(variables: List<exec.EnvVar>) -> exec.Child {
  program = settings.program("PROGRAM") else panic("PROGRAM isn't set")
  options = exec.Start {
    output: :pipe,
    error: :inherit,
    settings: variables,
    overrides: exec.any_environment(),
  }

  :started(server) = exec.start(program, options) else panic("the server didn't start")
  if Exec.stream(server, :output)?.next() is none { panic("the server didn't start") }
  server
}

pub fn stop_cleanly(server: exec.Child) {
  if exec.stop(server, :term, 10s) is not :exited(0) { panic("the server didn't stop cleanly") }
}

pub fn join(name: Str, timeout: Duration? = none) -> web.Client { enter("join", name, timeout) }
pub fn log_in(name: Str) -> web.Client { enter("login", name, none) }

fn enter(route: Str, name: Str, timeout: Duration?) -> web.Client {
  url = settings.url("URL") else panic("URL isn't set")
  guest = web.Client { site: web.site(url), timeout }
  login = json.encode(Login { name, password: "a long password" })
  token = json.parse(guest.post("/{route}", :json(login)).body).at("token").text()
  web.Client { ..guest, auth: web.bearer_from_secret(copy token, url) }
}
