// A round is one contest for one batch: who takes part, on what terms, and how far it has come.
import server/store
import ./seed as seeds

pub const max_places = 1_536  // The wells on the largest standard plate.
pub const max_teams = 50

pub type Title = Text where not it.is_blank() and it.size <= 200, "must be 1 to 200 bytes of text"
pub type Places = Int where 1 <= it <= max_places
pub type ControlCount = Int where 0 <= it < max_places
pub type Cents = Int where 0 <= it <= 1_000_000_000_000
pub type Milligrams = Int where 0 <= it <= 1_000_000_000
pub type SampleSize = Milligrams where it >= 1
pub type Micromolar = Decimal(6)
pub type Solubility = Micromolar where 0 <= it <= 1_000_000_000

// What the batch may hold. A test of one compound takes one place and `sample_mg` of its stock.
pub data Limits {
  places: Places,
  budget_cents: Cents,
  max_per_family: Places,
  sample_mg: SampleSize,
}

// A member's id, and the name of their account.
pub data Person { id: Text, name: Text }

// All that's settled when a round is announced.
pub type Terms {
  pub readonly title: Title,
  pub readonly organizer: Person,
  pub readonly lab: Person,
  pub readonly teams: List<Person>,
  pub readonly closes_at: Moment,
  seed: Text,  // It's private, so that a handler that has the terms can't send it or log it.
  pub readonly limits: Limits,
  pub readonly success_um: Solubility,  // A compound that's at least this soluble is a success.
  pub readonly min_depth: Places,  // A team needs this many measured compounds to be ranked.
  pub readonly controls: ControlCount = 0,  // At most this many are drawn.
}

pub Terms is Equal
pub Terms is store.Row

pub fn Terms.new(
  title: Title,
  organizer: Person,
  lab: Person,
  teams: List<Person>,
  closes_at: Moment,
  seed: Text,
  limits: Limits,
  success_um: Solubility,
  min_depth: Places,
  controls: ControlCount,
) -> Terms {
  Terms { title, organizer, lab, teams, closes_at, seed, limits, success_um, min_depth, controls }
}

pub fn Terms.seed_sha256(self) -> Text { seeds.hash(@seed) }

// The seed is kept from everyone until the results are in, so main.stet limits who calls this.
pub fn Terms.secret_seed(self) -> Str { @seed }

// A round that closes with no contest is void for good. It has no batch, and is never unsealed.
pub type Stage = open | testing | reported | void

pub type Role = organizer | lab | team

pub data Round { terms: Terms, stage: Stage = :open }

pub fn Terms.people(self) -> List<Person> { [@organizer, @lab] + @teams }

// The laboratory has to be blind, and a team mustn't see the order, so no one has two roles.
pub fn Terms.has_one_role_each(self) -> Bool {
  claim if result {
    @organizer.id != @lab.id
      and @teams.all_distinct(team => team.id)
      and every team in @teams { team.id != @organizer.id and team.id != @lab.id }
  }

  people = @people()
  Set.of(people.map(person => person.id)).size == people.size
}

pub fn Terms.role_of(self, member_id: Str) -> Role? {
  claim match result {
    some(:organizer) => @organizer.id == member_id
    some(:lab) => @lab.id == member_id
    some(:team) => any team in @teams { team.id == member_id }
    none => every person in @people() { person.id != member_id }
  }

  if @organizer.id == member_id { return :organizer }
  if @lab.id == member_id { return :lab }
  if @teams.any(team => team.id == member_id) { :team } else { none }
}

pub fn Round.takes_lists(self, now: Moment) -> Bool { @stage is :open and now < @terms.closes_at }
