// All that has happened on a hill. Only proofs keep this, so it costs the page nothing.
import ./laws { Event, State }

pub spec type History { states: List<State>, pub readonly events: List<Event> }
  claim @states.size == @events.size + 1 and laws.is_dry(@states[0])
  // Each state came from the one before it, by an event that kept its law.
  claim every i, event in @events { led_to(@states[i], event, @states[i + 1]) }

// Hides the laws from the proofs that only pass a history along.
spec fn led_to(before: State, event: Event, after: State) -> Bool {
  opaque
  laws.is_lawful(before, event, after)
}

pub spec fn History.starting_at(first: State) -> History {
  require laws.is_dry(first)

  History { states: [first], events: [] }
}

pub spec fn History.now(self) -> State { @states[@events.size] }

pub spec fn History.then(self, event: Event, after: State) -> History {
  require laws.is_lawful(@now(), event, after)

  History { states: @states + [after], events: @events + [event] }
}
