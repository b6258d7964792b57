// All that has happened on a hill. Only proofs keep this, so it costs the page nothing.
import ./laws { Event, State }

// It goes back to when the hill was dry, or else to when it was brought back from a save.
pub spec type History { states: List<State>, pub readonly events: List<Event>, is_resumed: Bool }
  claim @states.size == @events.size + 1 and (@is_resumed or laws.is_dry(@states[0]))
  // Each state came from the one before it, by an event that kept its law.
  claim every i, event in @events { led_to(@states[i], event, @states[i + 1]) }

// Hides the laws from the proofs that only pass a history along.
spec fn led_to(before: State, event: Event, after: State) -> Bool {
  opaque
  laws.is_lawful(before, event, after)
}

pub spec fn History.starting_at(first: State) -> History {
  require laws.is_dry(first)

  History { states: [first], events: [], is_resumed: false }
}

pub spec fn History.resuming_at(saved: State) -> History {
  History { states: [saved], events: [], is_resumed: true }
}

pub spec fn History.first(self) -> State { @states[0] }

pub spec fn History.now(self) -> State { @states[@events.size] }

pub spec fn History.then(self, event: Event, after: State) -> History {
  require laws.is_lawful(@now(), event, after)

  History { ..self, states: @states + [after], events: @events + [event] }
}
