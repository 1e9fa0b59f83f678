// Reading replies in a scene.
import server/scenarios { Reply }

// A refusal's status and error code, as in "403 sealed".
pub fn refusal_of(reply: Reply) -> Text {
  if reply.status() < 400 { "not refused" } else { "{reply.status()} {reply.text_at("error")}" }
}

// A refusal's status and field, as in "400 catalog".
pub fn fault_of(reply: Reply) -> Text {
  if reply.status() < 400 { "not refused" } else { "{reply.status()} {reply.text_at("field")}" }
}
