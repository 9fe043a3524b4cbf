// Remembers, in a bounded amount of memory, visitors whom none of a result's accounts has claimed.
// Looking up a link takes several times as long as reading an event, and this saves most of those
// lookups. It may forget a stranger, but never takes anyone else for one.
import fnv
import ./people { Histories }
import ./state { State }

const max_recent = 50_000
const max_slots = 1 << 22
const slots_per_link = 16

// About this many links can be read in order, in the time that it takes to look one up.
const links_per_lookup = 8

// `recent` has those who were last looked up in vain, and `lookups` counts all of them. Once those
// have cost as much as reading every link, that's done, and `claimed` marks the slot of each
// visitor who isn't a stranger. It's empty until then.
pub type Strangers { recent: Set<Text> = Set(), lookups: Int = 0, claimed: List<Bool> = [] }
  claim @recent.size <= max_recent and @claimed.size <= max_slots

spec fn is_claimed_by(state: State, visitor: Str, histories: Histories) -> Bool {
  state.links.row(visitor) is some(account) and histories.has(:account(account))
}

pub spec fn Strangers.are_outside(self, state: State, histories: Histories) -> Bool {
  every visitor: Text {
    if @has(visitor) { not is_claimed_by(state, visitor, histories) }
  }
}

pub fn Strangers.new() -> Strangers {
  claim every visitor: Text { not result.has(visitor) }

  Strangers {}
}

pub fn Strangers.has(self, visitor: Str) -> Bool {
  (not @claimed.is_empty() and not @claimed[slot_of(visitor, @claimed.size)])
    or @recent.has(visitor)
}

pub fn Strangers.add(edit self, state: State, histories: Histories, visitor: Str) {
  proved require @are_outside(state, histories) and not is_claimed_by(state, visitor, histories)
  claim @are_outside(state, histories)

  if @recent.size == max_recent { @recent.clear() }
  @recent.add(visitor)
  @lookups += 1
  if @claimed.is_empty() and @lookups > state.links.size() / links_per_lookup {
    @claimed = claimed_slots(state, histories)
  }
}

fn claimed_slots(state: State, histories: Histories) -> List<Bool> {
  claim 1 <= result.size <= max_slots
  claim every visitor: Text {
    if is_claimed_by(state, visitor, histories) { result[slot_of(visitor, result.size)] }
  }

  slot_count = min(1 + slots_per_link * state.links.size(), max_slots)
  var claimed = List.filled(slot_count, false)
  for link in state.links.all() {
    invariant every visitor: Text {
      if is_claimed_by(state, visitor, histories) and not _rest.rows_left().has(visitor) {
        claimed[slot_of(visitor, slot_count)]
      }
    }

    if histories.has(:account(link.value())) { claimed[slot_of(link.key(), slot_count)] = true }
  }

  claimed
}

// Visitors may share a slot, which only costs a lookup.
fn slot_of(visitor: Str, slot_count: Size) -> Size {
  require slot_count > 0
  claim result < slot_count

  Int(fnv.hash_32(visitor.bytes)) % slot_count
}
