// Builds the store's state for one of the model's cases, with no server.
import json
import ./event
import ./model
import ./state { Event, State }

pub fn stored(case: model.Case) -> State {
  var state = State {}
  for visitor, account in case.links { state.links.insert(visitor, account) }
  for arrival, act in case.acts {
    (kind, who) = act.person.cut(' ')
    id = who else panic("a person has a kind and an ID")
    state.events.insert((act.name, act.time, arrival), Event {
      sender: "web",
      id: "{arrival}",
      person: if kind == "visitor" { :visitor(id) } else { :account(id) },
      properties: json.decode<event.Properties>(act.properties_json()),
    })
  }

  state
}
