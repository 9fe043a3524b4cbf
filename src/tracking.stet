// The routes by which applications report what people do.
import error
import json { Json }
import server/http { Request, Response }
import server/verbs { Verbs }
import ./access { Application }
import ./event { Name, Person, Properties, Value, is_same_value, same_properties }
import ./state { database, Event, EventKey, State }

pub fn add_routes(edit router: http.Router<Text>) {
  router.with(http.Options { max_body: 1 << 20 }, group => group.write("POST /events", add_events))
  router.write("POST /links", add_link)
}

data PostedEvent {
  id: Name,
  name: Name,
  time: Moment,
  visitor: Name? = none,
  account: Name? = none,
  properties: Map<Name, Value?> = Map(),
}

type PostedEvents = List<PostedEvent> where it.size <= 1_000, "must have at most 1,000 events"

data Batch is Json { events: PostedEvents }
data Receipt is Json { added: Int = 0, repeated: Int = 0 }

fn PostedEvent.person(self) -> Person {
  match (@visitor, @account) {
    (some(visitor), none) => :visitor(visitor)
    (none, some(account)) => :account(account)
    else => fail error.bad_request("needs either a visitor or an account, and not both")
  }
}

// A property that's null is the same as one that wasn't sent.
fn PostedEvent.known_properties(self) -> Properties {
  claim every name: Name { identical(result.get(name), @properties.get(name) else none) }

  var known = Map<Name, Value>()
  for name, value in @properties {
    if value is some(given) { known[name] = given }
  }

  known
}

spec fn keeps_events(before: State, after: State) -> Bool {
  every key: EventKey {
    if before.events.row(key) is not none {
      identical(after.events.row(key), before.events.row(key))
    }
  }
}

spec fn PostedEvent.is_by(self, person: Person) -> Bool {
  match person {
    :visitor(visitor) => @visitor == visitor and @account is none
    :account(account) => @account == account and @visitor is none
  }
}

// Whether any application has saved this event. It looks among those that have the same id, since
// each application has at most one of them, while any number may share a name and a time.
fn is_repeat(state: State, name: Str, time: Moment, row: Event) -> Bool {
  claim if result {
    any arrival: Int {
      state.events.row((name, time, arrival)) is some(saved)
        and (saved.id, saved.person) == (row.id, row.person)
        and every property: Name {
          is_same_value(saved.properties.get(property), row.properties.get(property))
        }
    }
  }

  for key in state.events.all_by(it => it.sent_as).under(row.id).keys() {
    if key.0 != name or key.1 != time { continue }
    saved = state.events.get(key) else panic("an index has only the keys of stored rows")

    // The id is compared again since a proof doesn't know which rows an index on disk gives.
    if (saved.id, saved.person) != (row.id, row.person) { continue }
    if same_properties(saved.properties, row.properties) { return true }
  }

  false
}

// Returns false if any application has already saved this event.
fn record(edit state: State, sender: Str, posted: PostedEvent) -> Bool {
  claim keeps_events(old state, state)
  claim if (old state).numbers_each_event() { state.numbers_each_event() }

  // A new event is saved as it was posted, after every earlier arrival. Nothing else is ever added.
  spec key = (posted.name, posted.time, old state.events_received)
  claim if succeeds and result {
    state.events_received == key.2 + 1
      and state.events.differs_only_at(old state.events, key)
      and state.events.row(key) is some(saved)
      and (saved.sender, saved.id) == (sender, posted.id)
      and posted.is_by(saved.person)
      and every name: Name {
        identical(saved.properties.get(name), posted.properties.get(name) else none)
      }
  } else {
    identical(state, old state)
  }

  // An event is only passed over if one with its id, name, time, person and properties is stored.
  claim if succeeds and not result {
    any arrival: Int {
      state.events.row((posted.name, posted.time, arrival)) is some(saved)
        and saved.id == posted.id
        and posted.is_by(saved.person)
        and every name: Name {
          is_same_value(saved.properties.get(name), posted.properties.get(name) else none)
        }
    }
  }

  row = Event {
    sender,
    id: posted.id,
    person: posted.person(),
    properties: posted.known_properties(),
  }

  if is_repeat(state, posted.name, posted.time, row) { return false }
  if state.events.find(it => it.sent_as, (posted.id, sender)) is not none {
    fail error.conflict("has the id of a different event", code: "id_reused")
  }

  state.events.insert((posted.name, posted.time, state.events_received), row)
  state.events_received += 1
  true
}

// The batch is one change, so if any event is refused, none is saved.
fn add_events(application: Application, request: Request, batch: Batch) -> Response {
  database.write(request, application.caller, (state, tx) => {
    spec before = state
    var receipt = Receipt {}
    for index, posted in batch.events {
      invariant keeps_events(before, state)
      invariant if before.numbers_each_event() { state.numbers_each_event() }

      is_new = record(edit state, tx.user_id, posted) catch e {
        fail error.with_field(e, "events[{index}]")
      }

      if is_new { receipt.added += 1 } else { receipt.repeated += 1 }
    }

    http.json_of(200, receipt)
  })
}

data Link is Json { visitor: Name, account: Name }

// The visitor's events stay as they were posted. A report joins them to the account as it reads
// them, so it doesn't matter whether they arrive before the link or after it.
fn add_link(application: Application, request: Request, link: Link) -> Response {
  database.write(request, application.caller, (state, _) => {
    if state.links.get(link.visitor) is some(account) {
      if account == link.account { return http.json_of(200, link) }
      fail error.conflict("another account has claimed this visitor", code: "visitor_claimed")
    }

    state.links.insert(link.visitor, link.account)
    http.json_of(201, link)
  })
}
