// Choosing a round's seed, for the scenes in which it matters which controls are drawn.
import codec
import sha256
import server/scenarios { start }
import /src/main
import ./cast { Cast, cast_of, sign_up }

// Gives $SEED, if it's set, for the 16 random bytes of each round's seed.
data ChosenSeed {}

ChosenSeed is Random {
  forward below

  fn bytes(self, n: Int) -> List<u8> {
    if n == 16 and Env.get("SEED") is some(seed) {
      codec.from_hex(seed) else panic("a seed is in hex")
    } else {
      Random.bytes(n)
    }
  }
}

// Like `with_cast`, but every round has this seed.
pub fn with_seed(seed: Int, scene: fn(Cast)) {
  scenarios.run(
    () => with Random = ChosenSeed {} { main.main() },
    () => {
      cast = cast_of(sign_up)  // This comes first, since a token is 16 random bytes too.
      start(["SEED={seed.hex(32)}"])
      scene(cast)
    },
  )
}

// These compounds in the order that README.md says they're tried as controls.
pub fn draw_order(seed: Str, codes: Str) -> List<Text> {
  codes.words().map(code => Text(code)).sorted_by(code => codec.hex(sha256.sha256("{seed}/{code}")))
}
