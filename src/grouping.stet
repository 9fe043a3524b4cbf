// Decides which group of a breakdown each person is in, and which groups are shown.
import json
import ./calendar { Interval }
import ./event { Label, Name }
import ./funnel { Funnel }
import ./meaning { is_split_of }
import ./progress { Progress }
import ./ranking
import ./state { State }

// `ids` has the id of each person's group, in the order of their Progress. `shown` has the value of
// each group that's kept, by its id, in the order of the reply.
pub data Grouping { ids: List<Int>, shown: Map<Int, json.Tree> }

pub fn over_time(progress: Progress, interval: Interval) -> Grouping {
  ids = progress.map((_, standing) => interval.first_day(standing.furthest[0].time))
  days = Set.of(ids).keys().sorted()
  Grouping { ids, shown: Map.of(days, day => (day, json.Tree.text(calendar.day_text(day)))) }
}

pub type Limit = Int where 1 <= it <= 1_000

// `step` is counted from 0, and `limit` is how many groups are shown.
pub data Property { name: Name, step: Size, limit: Limit }

pub fn by_property(
  state: State,
  funnel: Funnel,
  progress: Progress,
  property: Property,
) -> Grouping {
  require property.step < funnel.steps.size

  // A group's id is its position here.
  var sizes = Map<Label, Int>(), ids = List.filled(progress.size, 0)
  each_value(state, funnel, progress, property, (person, label) => {
    id = sizes.position_or_insert(label, 0)
    sizes.value_at(id) += 1
    ids[person] = id
  })

  kept = ranking.leading(sizes, property.limit)
  Grouping { ids, shown: Map.of(kept, id => (id, sizes.key_at(id).as_json())) }
}

// Calls `visit` once for each person, with their position in `progress` and their label. It walks
// the step's events once more, so that only the values that count are ever held in memory.
fn each_value(
  state: State,
  funnel: Funnel,
  progress: Progress,
  property: Property,
  visit: fn(Int, Label),
) {
  var people = Map<Int, Int>()  // by the arrival number of their event for this step
  var times = List<Moment>()
  for person in 0..progress.size {
    if progress.value_at(person).furthest.get(property.step) is some(hit) {
      people[hit.arrival] = person
      times.push(hit.time)
    } else {
      visit(person, :missing)
    }
  }

  (first, last) = (times.min() else return, times.max() else return)
  name = funnel.steps[property.step].event
  for row in state.events.all().under(name).from((name, first)).through((name, last)) {
    (_, _, arrival) = row.key()
    person = people.get(arrival) else continue
    visit(person, Label.of(row.value().properties.get(property.name)))
  }
}

// Returns the people of each group that's shown, and last of all, everyone else.
pub fn Grouping.split(self, take progress: Progress) -> List<Progress> {
  require @ids.size == progress.size
  claim result.size == @shown.size + 1
  claim is_split_of(result, old progress)
  claim every step: Int {
    result.sum(part => reaching(part, step)) == reaching(old progress, step)
  }

  spec all = progress.entry_list()
  var parts = List.filled(@shown.size + 1, Progress())
  for at, (person, standing) in progress.into_list() {
    invariant parts.size == @shown.size + 1

    // Each part has just those of its people who are done.
    invariant every done in 0..at { parts[@place_of(done)].has(all[done].key) }
    invariant every place, part in parts {
      every whose, theirs in part {
        any done in 0..at {
          all[done].key == whose and all[done].value == theirs and @place_of(done) == place
        }
      }
    }

    invariant every step: Int {
      parts.sum(part => reaching(part, step))
        == all[..at].count(entry => entry.value.furthest.size > step)
    }

    parts[@place_of(at)].put(person, standing)
  }

  parts
}

fn Grouping.place_of(self, person: Int) -> Int { @shown.position(@ids[person]) else @shown.size }

// How many of these people reached this step.
pub spec fn reaching(progress: Progress, step: Int) -> Int {
  progress.count((_, standing) => standing.furthest.size > step)
}
