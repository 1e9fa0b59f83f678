// The seed that decides the order of turns. Its hash is published as the round is announced, and
// the seed itself with the results, so anyone can check that the order wasn't chosen afterward.
import codec
import sha256
import ./round { Person }

pub fn draw() -> Text { codec.hex(Random.bytes(16)) }

pub fn hash(text: Str) -> Text { codec.hex(sha256.sha256(text)) }

// Each team's key depends only on the seed and its own name, so neither sealing early nor being
// named first by the organizer moves a team up.
pub fn turn_order(seed: Str, teams: [Person]) -> List<Person> {
  claim is_permutation(result, teams)
  claim every at in 1..result.size { key(seed, result[at - 1]) <= key(seed, result[at]) }

  teams.sorted_by(team => key(seed, team))
}

fn key(seed: Str, team: Person) -> Text { hash("{seed}:{team.name}") }
