// What an analyst defines, and which events it matches.
import format
import json { Json }
import ./attempts { Hit, max_steps }
import ./event { Name, Number, Properties, Value, ValueList, compare }

pub data Funnel is Json {
  name: Name,
  steps: Steps,
  time_limit_seconds: Seconds,
  disqualifiers: Disqualifiers = [],
}

pub type Steps = List<Matcher> where 1 <= it.size <= max_steps, "must have 1 to 20 steps"
pub type Disqualifiers = List<Matcher> where it.size <= 20, "must have at most 20 events"
pub type Seconds = Int where it >= 1

// Matches an event that has this name and passes all of the filters.
pub data Matcher is Json { event: Name, filters: Filters = [] }

pub type Filters = List<Filter> where it.size <= 20, "must have at most 20 filters"

// In JSON, this is as in {"property":"plan","op":"equals","value":"pro"}.
pub data Filter { property: Name, condition: format.Flat<Condition> }

// The cases whose `value` has to be a number come first. Otherwise the access test takes `value`
// for a text in every case, and can't make up a valid request for these.
pub type Condition =
  | less_than(Bound)
  | at_most(Bound)
  | greater_than(Bound)
  | at_least(Bound)
  | equals(Exact)
  | not_equals(Exact)
  | one_of(Choices)
  | contains(Fragment)
  | is_set
  | is_not_set

pub Condition is Json { tag = :member("op") }

pub data Exact { value: Value }
pub data Choices { values: ValueList }
pub data Fragment { value: Text }
pub data Bound { value: Number }

// `property` is none if the event doesn't have it.
fn Condition.accepts(self, property: Value?) -> Bool {
  value = property else return self is :not_equals(_) | :is_not_set
  match self {
    :equals(exact) => value.equals(exact.value)
    :not_equals(exact) => not value.equals(exact.value)
    :one_of(choices) => choices.values.has(value)
    :contains(fragment) => value is :text(text) and text.contains(fragment.value)
    :less_than(bound) => value is :number(number) and compare(number, bound.value) < 0
    :at_most(bound) => value is :number(number) and compare(number, bound.value) <= 0
    :greater_than(bound) => value is :number(number) and compare(number, bound.value) > 0
    :at_least(bound) => value is :number(number) and compare(number, bound.value) >= 0
    :is_set => true
    :is_not_set => false
  }
}

fn Matcher.matches(self, name: Str, properties: Properties) -> Bool {
  name == @event
    and @filters.all(filter => filter.condition.value.accepts(properties.get(filter.property)))
}

// Returns what an event means for this funnel, or none if it means nothing.
pub fn Funnel.hit(self, name: Str, time: Moment, arrival: Int, properties: Properties) -> Hit? {
  claim (result is not none)
    == (@steps + @disqualifiers).any(matcher => matcher.matches(name, properties))
  claim if result is some(hit) {
    (hit.time, hit.arrival) == (time, arrival)
      and every index, step in @steps { hit.fits[index] == step.matches(name, properties) }
      and hit.disqualifies == @disqualifiers.any(matcher => matcher.matches(name, properties))
  }

  claim result is none or @mentions(name)

  var fits = [false; max_steps]
  for index, step in @steps { fits[index] = step.matches(name, properties) }

  disqualifies = @disqualifiers.any(matcher => matcher.matches(name, properties))
  if disqualifies or fits.has(true) { Hit { time, arrival, fits, disqualifies } } else { none }
}

pub spec fn Funnel.mentions(self, name: Str) -> Bool {
  any step in @steps { step.event == name } or any bad in @disqualifiers { bad.event == name }
}

// Has each name once, so that a report doesn't read an event twice and let it satisfy two steps.
pub fn Funnel.event_names(self) -> Set<Text> {
  claim every name: Text { result.has(name) == @mentions(name) }

  var names = Set<Text>()
  for step in @steps { names.add(step.event) }
  for disqualifier in @disqualifiers { names.add(disqualifier.event) }

  names
}
