// All that has been said and answered, and the world that has come of it.
import ./decrees { Decree }
import ./family { Kind }
import ./hearings { Hearing }
import ./petitions { Case, Trouble }
import ./world { World }

pub type Event =
  | spoken(Decree)
  | wonder(Text)
  | granted(Hearing, Decree)
  | refused(Hearing)
  | repealed(position: Size)

pub type Chronicle {
  pub readonly events: List<Event> = [],
  pub readonly world: World = World.new(),
  refusals: Set<(Kind, Trouble)> = Set(),
}
  // The world is made of the decrees that the myth will tell of, and no others.
  claim @world.decrees == decrees_in(@events)
  // The decrees that are struck out are just those that the myth will take back.
  claim every position: Size {
    @world.repealed.has(position) == @events.has(:repealed(position))
  }
  // Nobody is kept from the gate who wasn't refused.
  claim every (kind, trouble) in @refusals {
    any event in @events {
      event is :refused(hearing)
        and hearing.case.petition.kind == kind
        and hearing.case.trouble == trouble
    }
  }

spec fn decrees_in(events: [Event]) -> [Decree] {
  last = events.last() else return []
  earlier = decrees_in(events[..events.size - 1])
  if last is :spoken(decree) | :granted(_, decree) { earlier + [decree] } else { earlier }
}

pub fn Chronicle.new() -> Chronicle { Chronicle {} }

// If the event would make a kind its own ancestor, this fails and records nothing.
pub fn Chronicle.record(edit self, event: Event) {
  claim if fails { identical(self, old self) } else { @events == old @events + [event] }
  claim if event is :wonder(_) | :refused(_) { succeeds and identical(@world, old @world) }

  match event {
    :spoken(decree) | :granted(_, decree) => @world = (copy @world).after(decree)
    :repealed(position) => @world = (copy @world).without(position)
    :refused(hearing) => _ = @refusals.add((hearing.kind(), hearing.case.trouble))
    :wonder(_) => {}
  }

  @events.push(event)
}

// A refusal stands until other decrees are to blame.
pub fn Chronicle.has_refused(self, case: Case) -> Bool {
  @refusals.has((case.petition.kind, case.trouble))
}

// Takes back the last event and returns it, by living through the others again.
pub fn Chronicle.undo(edit self) -> Event? {
  claim result == (old @events).last()
  claim if result is some(last) {
    @events + [last] == old @events
  } else {
    identical(self, old self)
  }

  if @events.is_empty() { return none }
  var events = replace(edit self, Chronicle.new()).events
  last = events.pop()
  for event in events {
    @record(event) catch _ { panic("the same events were recorded once already") }
  }

  last
}
