// These tests break each rule in `State.rules` on purpose. The routes never do, so nothing else
// would notice if a rule were weakened or removed.
import settings
import ./catalog { Compound }
import ./organizers { Organizers }
import ./round { Cents, Limits, Stage, Title }

with settings.Given = settings.give(Organizers.anyone)

const deadline = Moment.from_seconds(1_000)
const in_time = Moment.from_seconds(999)

fn person(name: Str) -> Person { Person { id: name, name } }

fn usual_terms(title: Title = "Spring plate", seed: Text = "00", lab: Str = "lab") -> Terms {
  Terms(
    title: title,
    organizer: person("olga"),
    lab: person(lab),
    teams: [person("ann"), person("bo"), person("cy")],
    closes_at: deadline,
    seed: seed,
    limits: Limits { places: 2, budget_cents: 100, max_per_family: 2, sample_mg: 1 },
    success_um: 100,
    min_depth: 1,
    controls: 1,
  )
}

fn State.set_stage(edit self, stage: Stage) {
  @rounds.put("r", Private("r", Round { terms: usual_terms(), stage }))
}

fn State.seal(edit self, team: Str, code: Str) {
  list: RankedList = [code]
  @lists.put(("r", team), Private("r", list))
}

// An open round, "r", in which everyone but Bo has sealed a list.
fn open_round() -> State {
  var state = State {}
  state.set_stage(:open)
  state.catalogs.put("r", Private("r", Catalog()))
  state.seal("ann", "A1")
  state.seal("cy", "A1")
  state
}

// Returns the name of the rule that refuses this edit by `user_id`, or none if it's allowed.
fn refusal(before: State, user_id: Str, now: Moment, make_edit: fn(edit State)) -> Text? {
  var after = copy before, tx = saved_state.fake_tx(user_id, now)
  make_edit(edit after)
  saved_state.run_rules(before, after, edit tx)
  tx.broken_rule.map(broken => "{broken.text()}")
}

test "a round's terms and catalog never change" {
  rule = "a round's terms and catalog never change"
  changed =
    Private("r", Round { terms: each(usual_terms(title: "Other"), usual_terms(seed: "01")) })
  expect refusal(open_round(), "olga", in_time, state => state.rounds.put("r", changed)) == rule
  expect refusal(open_round(), "olga", in_time, state => state.rounds.remove("r")) == rule
  expect refusal(open_round(), "olga", in_time, state => state.catalogs.remove("r")) == rule
}

test "nobody has two roles in a round" {
  expect refusal(State {}, "olga", in_time, state => state.set_stage(:open)) is none
  doubled = Private("r", Round { terms: usual_terms(lab: each("olga", "bo")) })
  expect refusal(State {}, "olga", in_time, state => state.rounds.put("r", doubled))
    == "nobody has two roles in a round"
}

test "only a listed organizer announces a round" {
  names: List<Text> = each([], ["pat"])
  with settings.Given = settings.give(Organizers.only(names)) {
    expect refusal(State {}, each("olga", ""), in_time, state => state.set_stage(:open))
      == "only a listed organizer announces a round"

    // A round that exists goes on.
    expect refusal(open_round(), "olga", deadline, state => state.close()) is none
  }
}

test "a sealed list never changes" {
  rule = "a sealed list never changes"
  expect refusal(open_round(), "ann", in_time, state => state.seal("ann", "A2")) == rule
  expect refusal(open_round(), "ann", in_time, state => state.lists.remove(("r", "ann"))) == rule
}

test "a list is sealed by its own team, before closing" {
  rule = "a list is sealed by its own team, before closing"
  expect refusal(open_round(), "bo", in_time, state => state.seal("bo", "A1")) is none
  expect refusal(open_round(), "bo", deadline, state => state.seal("bo", "A1")) == rule
  expect refusal(open_round(), "ann", in_time, state => state.seal("bo", "A1")) == rule
  expect refusal(open_round(), "lab", in_time, state => state.seal("lab", "A1")) == rule

  var closed = open_round()
  closed.set_stage(:testing)
  expect refusal(closed, "bo", in_time, state => state.seal("bo", "A1")) == rule
}

// The batch has a compound at each of these costs, from A1 on.
fn State.close(edit self, costs: [Cents] = [1]) {
  var batch = Batch()
  for at, cost_cents in costs {
    batch["A{at + 1}"] = Compound { family: "A", cost_cents, stock_mg: 1 }
  }

  @batches.put("r", Private("r", batch))
  @set_stage(:testing)
}

fn closed_round() -> State {
  var state = open_round()
  state.close()
  state
}

test "the draft waits for the deadline, or for every list" {
  var round = open_round()
  expect refusal(round, "olga", in_time, state => state.close())
    == "the draft waits for the deadline, or for every list"
  expect refusal(round, "olga", deadline, state => state.close()) is none
  round.seal("bo", "A1")
  expect refusal(round, "olga", in_time, state => state.close()) is none
}

test "a round becomes void only as it closes, and stays void" {
  rule = "a round becomes void only as it closes, and stays void"
  var round = open_round()
  expect refusal(round, "olga", in_time, state => state.set_stage(:void)) == rule
  expect refusal(round, "olga", deadline, state => state.set_stage(:void)) is none
  expect refusal(closed_round(), "olga", deadline, state => state.set_stage(:void)) == rule
  round.seal("bo", "A1")
  expect refusal(round, "olga", in_time, state => state.set_stage(:void)) is none

  round.set_stage(:void)
  later: Stage = each(:open, :testing, :reported)
  expect refusal(round, "olga", deadline, state => state.set_stage(later)) == rule
}

test "a batch is within its round's places and budget" {
  rule = "a batch is within its round's places and budget"
  expect refusal(open_round(), "olga", deadline, state => state.close([60, 40])) is none
  expect refusal(open_round(), "olga", deadline, state => state.close([60, 41])) == rule
  expect refusal(open_round(), "olga", deadline, state => state.close([1, 1, 1])) == rule
}

test "only a round with a contest has a batch" {
  rule = "only a round with a contest has a batch"
  var round = open_round()
  expect refusal(round, "olga", deadline, state => state.close([])) == rule
  for team in ["cy", "ann"] {
    round.lists.remove(("r", team))
    expect refusal(round, "olga", deadline, state => state.close()) == rule
  }
}

test "a batch that has no list's compound is no contest, and one list's is enough" {
  var round = open_round()
  round.seal("ann", "Z1")
  expect refusal(round, "olga", deadline, state => state.close()) is none
  round.seal("cy", "Z1")
  expect refusal(round, "olga", deadline, state => state.close())
    == "only a round with a contest has a batch"
}

fn State.give_fate(edit self, team: Str) {
  @fates.put(("r", team), Private("r", List.filled(1, Fate.ordered)))
}

test "a draft never changes" {
  rule = "a draft never changes"
  var round = closed_round()
  round.give_fate("ann")
  expect refusal(round, "olga", deadline, state => state.batches.remove("r")) == rule
  expect refusal(round, "olga", deadline, state => state.fates.remove(("r", "ann"))) == rule
  expect refusal(round, "olga", deadline, state => state.give_fate("bo")) == rule
  expect refusal(open_round(), "olga", deadline, state => state.give_fate("ann")) == rule
}

fn State.set_control(edit self, code: Text) {
  @controls.put("r", Private("r", List.filled(1, code)))
}

test "controls are saved with their batch, and never change" {
  rule = "a draft never changes"
  expect refusal(
    each(open_round(), closed_round()),
    "olga",
    deadline,
    state => state.set_control("A1"),
  ) == rule

  var round = closed_round()
  round.set_control("A1")
  expect refusal(round, "olga", deadline, state => state.set_control("A2")) == rule
  expect refusal(round, "olga", deadline, state => state.controls.remove("r")) == rule
}

test "a round's stage follows from its rows" {
  rule = "a round's stage follows from its rows"
  expect refusal(open_round(), "olga", deadline, state => state.set_stage(:testing)) == rule
  expect refusal(closed_round(), "olga", deadline, state => state.set_stage(:open)) == rule
  expect refusal(closed_round(), "olga", deadline, state => state.set_stage(:reported)) == rule
}

fn State.record_failures(edit self, codes: Str) {
  var results = Results()
  for code in codes.words() { results[code] = :failed }
  @results.put("r", Private("r", results))
  @set_stage(:reported)
}

test "a batch or results can't be saved without moving the round on" {
  rule = "a round's stage follows from its rows"
  still_open = refusal(open_round(), "olga", deadline, state => {
    state.close()
    state.set_stage(:open)
  })

  still_testing = refusal(closed_round(), "lab", deadline, state => {
    state.record_failures("A1")
    state.set_stage(:testing)
  })

  expect still_open == rule and still_testing == rule
}

test "the laboratory gives one result for each compound of the batch" {
  rule = "the laboratory gives one result for each compound of the batch"
  expect refusal(closed_round(), "lab", deadline, state => state.record_failures("A1")) is none
  expect refusal(closed_round(), "olga", deadline, state => state.record_failures("A1")) == rule
  expect refusal(open_round(), "lab", deadline, state => state.record_failures("A1")) == rule
  codes = each("", "A2", "A1 A2")
  expect refusal(closed_round(), "lab", deadline, state => state.record_failures(codes)) == rule
}

test "nobody reports in the laboratory's place, even on an empty batch" {
  var round = open_round()
  round.close([])
  expect refusal(round, each("olga", ""), deadline, state => state.record_failures(""))
    == "the laboratory gives one result for each compound of the batch"
}

test "results never change" {
  var round = closed_round()
  round.record_failures("A1")
  expect refusal(round, "lab", deadline, state => state.results.remove("r"))
    == "results never change"
}

// This compiles only for a table that's on disk.
fn is_on_disk<K: store.SavedKey, V: Copy + Owned + store.DiskRow, By: store.Indexes<K, V>>(
  _table: store.Table<K, V, store.OnDisk, By>,
) -> Bool {
  true
}

test "no table is kept in memory, where rows that are never deleted would fill it" {
  // A new table won't compile until it's listed here.
  State { rounds, catalogs, lists, batches, fates, results, controls } = State {}
  expect is_on_disk(rounds) and is_on_disk(catalogs) and is_on_disk(lists)
  expect is_on_disk(batches) and is_on_disk(fates) and is_on_disk(results) and is_on_disk(controls)
}
