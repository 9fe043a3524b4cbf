import json
import random
import ./event { Number, Value, compare }

fn label_of(written: Str) -> Label { Label.of(json.decode<Value?>(written)) }

// Takes each group's value and size, and returns the values of those that are kept.
fn kept(groups: [(Str, Int)], limit: Size) -> List<Text> {
  sizes = Map.of(groups, ((written, size)) => (label_of(written), size))
  leading(sizes, limit).map(at => "{groups[at].0}")
}

test "larger groups come first, and the one with no value is like any other" {
  groups = [("false", 1), ("null", 3), (`"a"`, 2), ("7", 2)]
  expect kept(groups, 9) == ["null", "7", `"a"`, "false"]
  expect kept(groups, 2) == ["null", "7"]
  expect kept([], 1) == []
}

const in_order = `false true -100e999999999999999 -1e21 -10 -2 -1.5 -1 -0.05 -1e-7 -0`
  + ` 1e-999999999999999 0.000001 0.5 1.0 1.05 2 10 9007199254740992 9007199254740993 1e21 1e400`
  + ` 1e999999999999999 100e999999999999999 "" "1" "10" "2" "Z" "a" "é" "\uffff" "😀" null`

test "groups of one size go by their values, whatever order they're found in" (seed: u64) {
  var rng = random.new(seed), groups = in_order.words().list().map(written => (written, 1))
  rng.shuffle(edit groups)
  limit = 1 + rng.below(groups.size)
  expect kept(groups, groups.size).join(" ") == in_order
  expect kept(groups, limit).join(" ") == in_order.words().list()[..limit].join(" ")
}

fn random_number(edit rng: random.Rng) -> Text {
  sign = ["", "-"][rng.below(2)]
  whole = ["0", "1", "10", "15", "9", "100000000000000000001"][rng.below(6)]
  fraction = ["", ".0", ".5", ".15", ".001", ".10"][rng.below(6)]
  exponent = ["", "", "e1", "E-1", "e+20", "e-6", "e-20"][rng.below(7)]
  "{sign}{whole}{fraction}{exponent}"
}

test "numbers are ranked as filters compare them" (seed: u64) {
  var rng = random.new(seed)
  for _ in 0..50 {
    (one, other) = (random_number(edit rng), random_number(edit rng))
    order = compare(json.decode<Number>(one), json.decode<Number>(other))
    expect (rank(label_of(one), 1) < rank(label_of(other), 1)) == (order < 0)
    expect (label_of(one) == label_of(other)) == (order == 0)
  }
}
