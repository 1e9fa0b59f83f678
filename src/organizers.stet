// Who may announce a round, which is the operator's choice.
import settings

// The names are kept as they were written, since their members may not have joined yet.
pub type Organizers = anyone | only(List<Text>)

pub fn from_settings() -> Organizers {
  // To `settings`, an empty variable isn't set, but here it means nobody.
  if Env.get("ORGANIZERS") is none { return :anyone }
  :only(settings.list("ORGANIZERS") else [])
}

// What main read at the start.
pub fn chosen() -> Frozen<Organizers> { settings.Given<Organizers>.get() }
