// All that has been said and answered, and the world that has come of it.
import ./decrees { Decree }
import ./family { Kind }
import ./hearings { Hearing }
import ./petitions { Case, Trouble }
import ./world { World }

pub type Event = spoken(Decree) | wonder(Text) | granted(Hearing, Decree) | refused(Hearing)

pub type Chronicle {
  pub readonly events: List<Event> = [],
  pub readonly world: World = World.new(),
  refusals: Set<(Kind, Trouble)> = Set(),
}

pub fn Chronicle.new() -> Chronicle { Chronicle {} }

// If the event's decree is a paradox, this fails and records nothing.
pub fn Chronicle.record(edit self, event: Event) {
  match event {
    :spoken(decree) | :granted(_, decree) => @world = (copy @world).after(decree)
    :refused(hearing) => _ = @refusals.add((hearing.kind(), hearing.case.trouble))
    :wonder(_) => {}
  }

  @events.push(event)
}

// A refusal stands until other decrees are to blame.
pub fn Chronicle.has_refused(self, case: Case) -> Bool {
  @refusals.has((case.petition.kind, case.trouble))
}

// Takes back the last event and returns it, by living through the others again.
pub fn Chronicle.undo(edit self) -> Event? {
  var events = replace(edit self, Chronicle.new()).events
  last = events.pop()
  for event in events {
    @record(event) catch _ { panic("the same events were recorded once already") }
  }

  last
}
