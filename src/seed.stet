// The seed that decides the controls and the order of turns. Its hash is published as the round is
// announced, and the seed itself with the results, so anyone can check that neither was chosen
// afterward.
import codec
import sha256
import ./round { Person }

pub fn draw() -> Text { codec.hex(Random.bytes(16)) }

pub fn hash(text: Str) -> Text { codec.hex(sha256.sha256(text)) }

// Each team's key depends only on the seed and its own name, so neither sealing early nor being
// named first by the organizer moves a team up.
pub fn turn_order(seed: Str, teams: [Person]) -> List<Person> {
  claim is_permutation(result, teams)
  claim every at in 1..result.size { key(seed, result[at - 1]) <= key(seed, result[at]) }

  teams.sorted_by(team => key(seed, team))
}

fn key(seed: Str, team: Person) -> Text { hash("{seed}:{team.name}") }

// The order in which compounds are tried as controls. Where the catalog lists one doesn't matter.
pub fn draw_order(seed: Str, codes: [Text]) -> List<Text> {
  claim is_permutation(result, codes)
  claim every at in 1..result.size { lot(seed, result[at - 1]) <= lot(seed, result[at]) }

  codes.sorted_by(code => lot(seed, code))
}

fn lot(seed: Str, code: Str) -> Text { hash("{seed}/{code}") }
