// The stored data, and the rules that every change to it follows.
import server/saved_state { Tx }
import server/store
import ./event { Name, Person, Properties }
import ./funnel { Funnel }

// An event's name, its time, and how many events arrived before it. The last part orders events
// that have the same time. A result reads two ranges of these keys for each name in its funnel: the
// period, and the time limit after it.
pub type EventKey = (Text, Moment, Int)

// `sender` is the application that posted the event, and `id` is what that application calls it.
pub data Event { sender: Text, id: Name, person: Person, properties: Properties }

pub data EventIndexes { sent_as: store.Index<(Text, Text)> }

EventIndexes is store.Indexes<EventKey, Event> {
  // An application has one event for each id. The id comes first, so that a repeat can be looked
  // for among all applications' events. A folder from an earlier release may have two applications'
  // copies of one event, so an index that refused those would keep it from opening.
  fn add_keys(edit self, _key: EventKey, row: Event) { @sent_as.add_unique((row.id, row.sender)) }
}

pub type State {
  pub events: store.Table<EventKey, Event, store.OnDisk, EventIndexes> = store.Table(),
  pub events_received: Int = 0,
  pub funnels: store.Table<Text, Funnel> = store.Table(),  // by id
  // each claimed visitor's account
  pub links: store.Table<Text, Name, store.OnDisk> = store.Table(),
}

pub State is store.Tables

// No two events have the same arrival number, so they have just one order, even if their times tie.
pub spec fn State.numbers_each_event(self) -> Bool {
  every key: EventKey { @events.row(key) is none or key.2 < @events_received }
    and every key: EventKey {
      every other: EventKey {
        if @events.row(key) is not none and @events.row(other) is not none and key.2 == other.2 {
          key == other
        }
      }
    }
}

pub proof fn new_state_numbers_each_event() { claim State {}.numbers_each_event() }

pub const database = saved_state.Database<State>.new()

pub State is saved_state.Stored {
  fn rules(before: State, after: State, edit tx: Tx) {
    // A new table won't compile until it's listed here.
    State { events, events_received: _, funnels: _, links } = after

    events_are_final = events.all_old_rows(before.events, _ => false)
    kept_events = tx.keeps_rule("an event is never changed or removed", events_are_final)
    proved require kept_events

    links_are_final = links.all_old_rows(before.links, _ => false)
    kept_links = tx.keeps_rule("a link is never changed or removed", links_are_final)
    proved require kept_links

    // Only tests can skip this, since package.stet doesn't let the program call `skip_proof`.
    if not tx.skips_proof {
      proved require if before.numbers_each_event() { after.numbers_each_event() }
    }
  }
}
