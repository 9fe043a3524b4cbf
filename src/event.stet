// What applications report: who did something, and what's known about it.
import json { Json }

// An event's or a property's name, or an ID that an application chose. It's compared byte for byte.
pub type Name = Text where 1 <= it.size <= 256, "must have 1 to 256 bytes"

// A visitor and an account are different people even if their IDs are the same text.
pub type Person = visitor(Name) | account(Name)
pub Person is Json

// A number is kept as it was written, so a long one is never rounded to its neighbor.
pub type Number = json.Number where it.compare(it) is not none, "has too long an exponent"

pub fn compare(a: Number, b: Number) -> Int {
  a.compare(b) else panic("the type rules out an exponent that's too long to compare")
}

pub type Value = text(Text) | number(Number) | bool(Bool)
pub Value is Json { tag = :untagged }

// Unlike `==`, this knows that 1 is 1.0. Neither is "1".
pub fn Value.equals(self, other: Value) -> Bool {
  if self is :number(a) and other is :number(b) { compare(a, b) == 0 } else { self == other }
}

// Two values have the same key just when one `equals` the other. A number's key isn't a Number,
// since its one spelling may have a longer exponent than was posted. Saved funnels are read through
// these two, so any edit to them, even adding `pub`, counts as a change to the saved types.
type ValueKey = text(Text) | number(Text) | bool(Bool)

fn Value.key(self) -> ValueKey {
  match self {
    :text(text) => :text(text)
    :number(number) =>
      :number(json.normalize(number.source.bytes) catch _ { panic("a number is valid JSON") })
    :bool(flag) => :bool(flag)
  }
}

// A filter's list may have thousands of values and be tried on millions of events, so it has a set
// to look them up in. Only the list is saved and shown, as it was posted.
pub type ValueList { posted: List<Value>, keys: Set<ValueKey> }

pub ValueList is StandIn {
  fn stand_in(self) -> List<Value> { copy @posted }

  fn from_stand_in(take posted: List<Value>) -> ValueList? {
    keys = Set.of(posted.map(value => value.key()))
    ValueList { posted, keys }
  }
}

pub fn ValueList.has(self, value: Value) -> Bool { @keys.has(value.key()) }

// What the people of a breakdown's group share. It's a value's key in a form that other modules can
// use, so two values are in one group just when `one_of` takes them for the same.
pub type Label = bool(Bool) | number(Text) | text(Text) | missing

pub fn Label.of(value: Value?) -> Label {
  key = value?.key() else return :missing
  match take key {
    :bool(flag) => :bool(flag)
    :number(spelling) => :number(spelling)
    :text(text) => :text(text)
  }
}

pub fn Label.as_json(self) -> json.Tree {
  match self {
    :bool(flag) => :bool(flag)
    :number(spelling) => :number(json.Number.of(spelling) else panic("a number is valid JSON"))
    :text(text) => :text(text)
    :missing => :null
  }
}

pub type Properties = Map<Name, Value>

// A property is missing from both events, or has equal values in them.
pub spec fn is_same_value(a: Value?, b: Value?) -> Bool {
  if a is some(one) and b is some(other) { one.equals(other) } else { a is none and b is none }
}

pub fn same_properties(a: Properties, b: Properties) -> Bool {
  claim result == every name: Name { is_same_value(a.get(name), b.get(name)) }

  // If the sizes match and b has all of a's names, it has no others.
  proof if every name in a.keys() { b.keys().has(name) } {
    pigeonhole(a.keys(), name => name, b.keys())
  }

  proof if every name in b.keys() { a.keys().has(name) } {
    pigeonhole(b.keys(), name => name, a.keys())
  }

  a.size == b.size and a.all((name, value) => b.get(name) is some(other) and value.equals(other))
}
