// A compound's first letter gives its outcome: success, miss, failed or untested.
fn outcomes_in(lists: [RankedList]) -> Outcomes {
  var outcomes = Outcomes()
  for code in lists.flat_map(list => list) {
    if Outcome.all.first_where(kind => kind.name[0] == code[0]) is some(kind) {
      outcomes[code] = kind
    }
  }

  outcomes
}

fn ranked(codes: Str) -> RankedList { RankedList(codes.words().map(code => Text(code))) }

// The depth, and then each team's rank and points.
fn compared(min_depth: Places, codes: [Str]) -> Text {
  lists = codes.map(ranked)
  comparison = compare(lists, outcomes_in(lists), min_depth)
  teams =
    comparison.placings.map(placing => placing.map(it => "#{it.rank} {it.points}") else "unranked")
  "depth {comparison.depth}: {teams.join(", ")}"
}

expect outcome(:measured(100), 100) == :success
expect outcome(:measured(99.999999), 100) == :miss
expect outcome(:failed, each(0, 100)) == :failed

test "a list is credited with all of its tested compounds" {
  list = ranked("s1 u1 m1 f1 s2")
  expect credit(list, outcomes_in([list, ranked("s3")]))
    == Credit { successes: 2, misses: 1, failed: 1 }
}

test "a list that was tested deeper gains nothing by it" {
  expect compared(1, ["m1 s1 s2 s3", "s4 m2"]) == "depth 2: #2 1, #1 2"
}

test "a shared success counts in full for each team, and ties share a rank" {
  expect compared(1, ["s1 m1", "s1 m2", "m1 s1"]) == "depth 2: #1 2, #1 2, #3 1"
}

test "teams that rank the same compounds are told apart by their order" {
  expect compared(1, ["m1 m2 s1 s2", "s1 s2 m1 m2"]) == "depth 4: #2 3, #1 7"
}

test "a failed measurement neither helps nor harms" {
  expect compared(1, ["f1 s1 m1", "s2 m2", "u1 s3 m3"]) == "depth 2: #1 2, #1 2, #1 2"
}

test "a shallow list isn't ranked, and doesn't make the comparison shallow" {
  expect compared(2, ["s1 f1", "m1 s2 s3", "s4 m2 m3"]) == "depth 3: unranked, #1 3, #1 3"
}

test "nobody is ranked if every measurement failed" {
  expect compared(1, ["f1 f2", "f2"]) == "depth 0: unranked, unranked"
  expect compared(1, []) == "depth 0: "
}

type Number = Int where 0 <= it <= 7
type Few = Int where 1 <= it <= 3

// The model goes down one depth at a time, for as long as every ranked team can. At each, a team
// scores the successes that it has so far.
test "the comparison agrees with a plain model" (
  found: [Outcome?; 8],
  wishes: List<List<Number>>,
  min_depth: Few,
) {
  var outcomes = Outcomes()
  for number, kind in found {
    if kind is some(tested) { outcomes["{number}"] = tested }
  }

  numbers = wishes.map(wish => Set.of(wish).keys())
  comparison =
    compare(numbers.map(list => RankedList(list.map(number => "{number}"))), outcomes, min_depth)

  measured = numbers.map(list => list.filter(number => found[number] is some(:success | :miss)))
  rivals =
    List.filled_by(numbers.size, team => team).filter(team => measured[team].size >= min_depth)
  var depth = 0, successes = List.filled(numbers.size, 0), scores = List.filled(numbers.size, 0)
  while not rivals.is_empty() and rivals.all(team => measured[team].size > depth) {
    for team in rivals {
      if found[measured[team][depth]] == :success { successes[team] += 1 }
      scores[team] += successes[team]
    }

    depth += 1
  }

  expect comparison.depth == depth
  best_first = rivals.map(team => scores[team]).sorted().reversed()
  for team, placing in comparison.placings {
    expect (placing is not none) == rivals.has(team)
    if placing is some(Placing { rank, points: earned, successes: count }) {
      expect earned == scores[team] and count == successes[team]
      expect best_first.find(earned) == rank - 1
    }
  }
}
