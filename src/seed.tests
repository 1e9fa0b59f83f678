fn order_of(seed: Str, names: Str) -> Text {
  teams = names.words().map(name => Person { id: "id of {name}", name })
  turn_order(seed, teams).map(team => team.name).join(" ")
}

// These were worked out with another SHA-256.
expect hash("00") == "f1534392279bddbf9d43dde8701cb5be14b82f76ec6607bf8d6ad557f60f304e"
expect order_of("00", each("ann bo cy", "cy ann bo")) == "cy ann bo"
expect order_of("01", each("ann bo cy", "bo cy ann")) == "cy bo ann"
expect draw_order("00", ["a1", "a2", "a3", "b", "c"]) == ["c", "a2", "a3", "a1", "b"]
expect draw_order("01", ["c", "b", "a3", "a2", "a1"]) == ["a2", "c", "b", "a1", "a3"]

test "each order of three teams comes about as often as the others" {
  var counts = Map<Text, Int>()
  for seed in 0..1_200 { counts.increment(order_of("{seed}", "ann bo cy")) }
  expect counts.size == 6 and counts.all((_, count) => 160 <= count <= 240)
}
