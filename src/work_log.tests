import random
import ./requirements { Requirement }

fn tree() -> Tree {
  Tree(["wiring", "motors"].map(name => Requirement { name, hours: 1 }))
}

fn entry(id: Str, take areas: List<Text> = []) -> Entry {
  Entry { id, hours: 1, areas, signed: false, prior: false }
}

test "entries are sorted by id" {
  log = [entry("b", ["motors", "wiring", "motors"]), entry("a")]
  expect check_and_sort(tree(), log) == [log[1], log[0]]
}

expect check_and_sort(tree(), [entry("a"), entry("b"), entry("a")]) fails LogError.repeated_id("a")
expect check_and_sort(tree(), [entry(" ")]) fails LogError.blank_id
expect check_and_sort(tree(), [entry("a", ["Wiring"])]) fails LogError.unknown_area("a", "Wiring")

expect Entry { ..entry("a"), hours: 7.5, minutes: 50 }.length() == Fraction(25, 3)

type Id = blank | a | b | c
data Drawn { id: Id, has_unknown_area: Bool }

fn refusal(log: [Entry]) -> Text? {
  _ = check_and_sort(tree(), log) catch e { return "{e}" }
  none
}

test "a log with several mistakes gets the same refusal in any order" (
  drawn: List<Drawn>,
  seed: Int,
) {
  log = drawn.map(
    it => entry(
      if it.id == :blank { "" } else { it.id.name },
      if it.has_unknown_area { ["welding"] } else { ["wiring"] },
    )
  )
  var reordered = copy log, rng = random.new(seed)
  rng.shuffle(edit reordered)
  expect refusal(reordered) == refusal(log)
}
