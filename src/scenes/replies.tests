// Reading replies in a scene.
import server/scenarios { Reply }

// A refusal's status and error code, as in "403 sealed".
pub fn refusal_of(reply: Reply) -> Text {
  if reply.status() < 400 { "not refused" } else { "{reply.status()} {reply.text_at("error")}" }
}

// A refusal's status and field, as in "400 catalog".
pub fn fault_of(reply: Reply) -> Text {
  if reply.status() < 400 { "not refused" } else { "{reply.status()} {reply.text_at("field")}" }
}

// One field of each item of a list in the reply, separated by spaces.
pub fn column(reply: Reply, list: Str, field: Str) -> Text {
  List.filled_by(reply.int_at("{list}.size"), at => reply.text_at("{list}.{at}.{field}")).join(" ")
}

pub fn ordered_codes(order: Reply) -> Text { column(order, "lines", "compound") }

// The body with one field changed, which has to be there just once.
pub fn body_with(body: Str, field: Str, was: Str, now: Str) -> Text {
  expect body.count("\"{field}\":{was}") == 1
  body.replace("\"{field}\":{was}", "\"{field}\":{now}")
}
