// Decides which group of a breakdown each person is in, and which groups are shown.
import json
import ./calendar { Interval }
import ./progress { Progress }

// `ids` has the id of each person's group, in the order of their Progress. `shown` has the value of
// each group that's kept, by its id, in the order of the reply.
pub data Grouping { ids: List<Int>, shown: Map<Int, json.Tree> }

pub fn over_time(reached: Progress, interval: Interval) -> Grouping {
  ids = reached.map((_, standing) => interval.first_day(standing.attempt[0].time))
  days = Set.of(ids).keys().sorted()
  Grouping { ids, shown: Map.of(days, day => (day, json.Tree.text(calendar.day_text(day)))) }
}

// Returns the people of each group that's shown, and last of all, everyone else.
pub fn Grouping.split(self, take reached: Progress) -> List<Progress> {
  var parts = List.filled(@shown.size + 1, Progress())
  for at, (person, standing) in reached.into_list() {
    place = @shown.position(@ids[at]) else @shown.size
    parts[place].put(person, standing)
  }

  parts
}
