// Gathers each person's events, under whichever of their IDs they were posted.
import ./attempts { Hit }
import ./event { Person }
import ./meaning { owner }
import ./state { State }
import ./strangers { Strangers }

// Each person's events, in any order.
pub type Histories = Map<Person, List<Hit>>

// `accounts` has the owners of the claimed visitors that have been met, so that a link is looked up
// just once. A source is the visitor or account that an event was posted for.
pub type People { pub readonly histories: Histories = Map(), accounts: Map<Person, Person> = Map() }

// Nobody here is a claimed visitor, and no link is remembered unless its account is here.
pub spec fn People.follows_links(self, state: State) -> Bool {
  every person, _ in @histories { owner(state, person) == person }
    and every source, account in @accounts {
      owner(state, source) == account and @histories.has(account)
    }
}

// `after` is `before` with one more event for this person.
pub spec fn is_added(before: Histories, after: Histories, whose: Person, hit: Hit) -> Bool {
  after.get(whose) is some(hits)
    and hits == (before.get(whose) else []) + [hit]
    and every other: Person { other == whose or after.get(other) == before.get(other) }
}

pub fn People.new() -> People {
  claim result.histories.is_empty() and every state: State { result.follows_links(state) }

  People {}
}

pub fn People.add(edit self, state: State, source: Person, hit: Hit) {
  proved require @follows_links(state)
  claim @follows_links(state)
  claim is_added(old @histories, @histories, owner(state, source), hit)

  if not @add_if_met(source, hit) { @add_first(source, identify(state, source), hit) }
}

// Like `add`, but passes over an event of someone who isn't here yet.
pub fn People.add_if_here(
  edit self,
  state: State,
  source: Person,
  hit: Hit,
  edit strangers: Strangers,
) {
  proved require @follows_links(state) and strangers.are_outside(state, @histories)
  claim @follows_links(state) and strangers.are_outside(state, @histories)
  claim if (old @histories).has(owner(state, source)) {
    is_added(old @histories, @histories, owner(state, source), hit)
  } else {
    identical(self, old self)
  }

  if @add_if_met(source, hit) { return }
  :visitor(visitor) = source else return
  if strangers.has(visitor) { return }
  whose = identify(state, source)
  if @histories.has(whose) {
    @add_first(source, whose, hit)
  } else {
    strangers.add(state, @histories, visitor)
  }
}

// Returns false, and adds nothing, if it isn't yet known whose this source's events are.
fn People.add_if_met(edit self, source: Person, hit: Hit) -> Bool {
  if edit @histories.get(source) is some(hits) {
    hits.push(hit)
    return true
  }

  account = @accounts.get(source) else return false
  @histories.get_or_insert(account, []).push(hit)
  true
}

// Adds a source's first event, and remembers whose it was.
fn People.add_first(edit self, source: Person, whose: Person, hit: Hit) {
  if whose != source { @accounts[source] = whose }
  @histories.get_or_insert(whose, []).push(hit)
}

// A list grows in jumps, and with a million people the unused room is an eighth of a result's
// memory.
pub fn People.into_histories(take self) -> Histories {
  claim identical(result, old @histories)

  var histories = take @histories
  for _, edit hits in histories { hits.shrink_to_fit() }

  histories
}

fn identify(state: State, person: Person) -> Person {
  claim result == owner(state, person)

  if person is :visitor(visitor) and state.links.get(visitor) is some(account) {
    return :account(account)
  }

  person
}
