// Reading replies in a scene.
import server/scenarios { Reply }

// A refusal's status and error code, as in "403 sealed".
pub fn refusal_of(reply: Reply) -> Text {
  if reply.status() < 400 { "not refused" } else { "{reply.status()} {reply.text_at("error")}" }
}

// A refusal's status and field, as in "400 catalog".
pub fn fault_of(reply: Reply) -> Text {
  if reply.status() < 400 { "not refused" } else { "{reply.status()} {reply.text_at("field")}" }
}

// One field of each item of a list in the reply, separated by spaces.
pub fn column(reply: Reply, list: Str, field: Str) -> Text {
  List.filled_by(reply.int_at("{list}.size"), at => reply.text_at("{list}.{at}.{field}")).join(" ")
}

pub fn ordered_codes(order: Reply) -> Text { column(order, "lines", "compound") }

// The body with one field changed, which has to be there just once.
pub fn body_with(body: Str, field: Str, was: Str, now: Str) -> Text {
  expect body.count("\"{field}\":{was}") == 1
  body.replace("\"{field}\":{was}", "\"{field}\":{now}")
}

// The compounds that a report marks as controls, by id.
pub fn controls_in(report: Reply) -> Text {
  var codes = List<Text>()
  for at in 0..report.int_at("compounds.size") {
    if report.json_at("compounds.{at}.control") == "true" {
      codes.push(report.text_at("compounds.{at}.compound"))
    }
  }

  codes.join(" ")
}

// Each team's name, `clearly_ahead_of` and `beats_controls`, and then the `clear_winner`.
pub fn leads_in(report: Reply) -> Text {
  teams = List.filled_by(report.int_at("teams.size"), at => {
    ["team", "clearly_ahead_of", "beats_controls"]
      .map(name => report.json_at("teams.{at}.{name}"))
      .join(" ")
  })

  "{teams.join(", ")}, winner {report.json_at("clear_winner")}".replace(`"`, "")
}
