// Each test breaks a rule in `State.rules` on purpose, so that it's noticed if the rule is
// weakened.

const first_key: EventKey = ("visit", Moment.epoch(), 0)

fn visit_by(visitor: Name) -> Event {
  Event { sender: "web", id: visitor, person: :visitor(visitor), properties: Map() }
}

// Returns whether the rules allow this change to a state that has one event and one link.
fn allows(change: fn(edit State)) -> Bool {
  var before = State {}
  before.events.insert(first_key, visit_by("v1"))
  before.links.insert("v1", "ann")
  var after = copy before, tx = saved_state.fake_tx("", Moment.epoch())
  change(edit after)
  saved_state.run_rules(before, after, edit tx)
  tx.broken_rule is none
}

test "an event is never changed or removed" {
  expect allows(state => state.events.insert(("visit", Moment.epoch(), 1), visit_by("v2")))
  expect not allows(state => state.events.put(first_key, visit_by("v2")))
  expect not allows(state => state.events.remove(first_key))
}

// A folder from an earlier release may hold such a pair, and wouldn't open if they were in
// conflict.
test "the store allows two applications' copies of an event, but not one application's" {
  var state = State {}
  state.events.insert(first_key, visit_by("v1"))
  second_key: EventKey = ("visit", Moment.epoch(), 1)
  expect not state.events.has_conflict(second_key, Event { ..visit_by("v1"), sender: "phone" })
  expect state.events.has_conflict(second_key, visit_by("v1"))
}

test "a link is never changed or removed" {
  expect allows(state => state.links.insert("v2", "ann"))
  expect not allows(state => state.links.put("v1", "bo"))
  expect not allows(state => state.links.remove("v1"))
}
