// Returns whether an event with these properties passes a filter on its property "p".
fn passes(condition: Str, properties: Str) -> Bool {
  matcher = json.decode<Matcher>(`{"event":"e","filters":[{"property":"p",` + condition + "}]}")
  matcher.matches("e", json.decode<Properties>(properties))
}

// Returns those of a few values that pass. "-" stands for an event that lacks the property.
fn passing(condition: Str) -> Text {
  ["-", "1", "2.0", "3", `"2"`, `"Pro"`, "true"]
    .filter(
      value => passes(condition, if value == "-" { `{"q":2}` } else { `{"p":` + value + "}" })
    )
    .join(" ")
}

test "each operator passes just the values that it should" {
  expect passing(`"op":"equals","value":2`) == "2.0"
  expect passing(`"op":"equals","value":"2"`) == `"2"`
  expect passing(`"op":"equals","value":"pro"`) == ""
  expect passing(`"op":"not_equals","value":2`) == `- 1 3 "2" "Pro" true`
  expect passing(`"op":"one_of","values":[2,true,"Pro"]`) == `2.0 "Pro" true`
  expect passing(`"op":"one_of","values":[]`) == ""
  expect passing(`"op":"contains","value":"r"`) == `"Pro"`
  expect passing(`"op":"contains","value":"p"`) == ""
  expect passing(`"op":"contains","value":"2"`) == `"2"`
  expect passing(`"op":"less_than","value":2`) == "1"
  expect passing(`"op":"at_most","value":2`) == "1 2.0"
  expect passing(`"op":"greater_than","value":2`) == "3"
  expect passing(`"op":"at_least","value":2`) == "2.0 3"
  expect passing(`"op":"is_set"`) == `1 2.0 3 "2" "Pro" true`
  expect passing(`"op":"is_not_set"`) == "-"
}

test "long numbers aren't rounded" {
  expect not passes(`"op":"equals","value":9007199254740993`, `{"p":9007199254740992}`)
}

// Each line has ways to write one value, and no two lines have the same value.
const spellings: List<List<Text>> = [
  ["0", "-0", "0.0", "0e5", "-0.00E-7"],
  ["1", "1.0", "10e-1", "0.1E+1", "1e000"],
  ["-1", "-1.00"],
  ["10", "1e1", "10.0"],
  ["0.0000001", "1e-7"],
  ["1000000000000000000000", "1e21"],
  ["9007199254740992", "9007199254740992.0"],
  ["9007199254740993", "9.007199254740993e15"],
  ["1e999999999999999", "10e999999999999998"],
  ["100e999999999999999", "1000e999999999999998"],
  ["1e-999999999999999", "0.1e-999999999999998"],
  [`"1"`, `"\u0031"`],
  [`"1.0"`],
  [`"true"`],
  [`""`],
  ["true"],
  ["false"],
]

test "one_of passes just the values in its list, however they're written" (picks: [(u8, u8)]) {
  lines = picks.map(pick => Int(pick.0) % spellings.size)
  var values = List<Text>()
  for at, line in lines {
    values.push(spellings[line][Int(picks[at].1) % spellings[line].size])
  }

  for line, ways in spellings {
    for way in ways {
      expect passes(`"op":"one_of","values":[` + values.join(",") + "]", `{"p":` + way + "}")
        == lines.has(line)
    }
  }
}

test "an event fits each step whose name and filters it matches" {
  funnel = json.decode<Funnel>("""
    \{"name":"f","time_limit_seconds":1,
     "steps":[\{"event":"view"},\{"event":"buy"},\{"event":"view","filters":[
       \{"property":"a","op":"is_set"},\{"property":"b","op":"is_set"}]}],
     "disqualifiers":[\{"event":"quit"},\{"event":"ping","filters":[\{"property":"a","op":"is_set"}]}]}
    """)

  for (name, properties, expected) in [
    ("view", `{"a":1}`, "0"),
    ("view", `{"a":1,"b":1}`, "02"),
    ("buy", `{}`, "1"),
    ("quit", `{}`, "x"),
    ("ping", `{"a":1}`, "x"),
    ("ping", `{}`, "none"),
    ("View", `{}`, "none"),
  ] {
    hit = funnel.hit(name, Moment.epoch(), 0, json.decode<Properties>(properties))
    expect meaning(hit) == expected
  }
}

// The steps that the event fits, and an x if it disqualifies.
fn meaning(found: Hit?) -> Text {
  hit = found else return "none"
  var text = ""
  for step, fits in hit.fits {
    if fits { text.add_int(step) }
  }

  if hit.disqualifies { text + "x" } else { text }
}
