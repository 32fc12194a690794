// Helpers that several modules' tests share.
import ./cores { CoreWait }
import ./critical_path { CriticalPath }
import ./events { Actor, ActorId, Event, Roster }
import ./index { Index, Scope }
import ./timeline { State }
import ./trace_file
import ./trace_text

pub fn file_of(roster: Roster, all: [Event]) -> List<u8> {
  var writer = trace_file.Writer.new(roster)
  for event in all { writer.add(event) }
  writer.finish()
}

// What can be read from a binary trace.
pub data Contents { actors: List<Actor>, events: List<Event>, damaged_pages: Int }

pub fn contents_of(file: [u8]) -> Contents {
  trace = trace_file.open(file)
  var reader = trace.reader(), all = List<Event>()
  while reader.next() is some(event) { all.push(event) }
  Contents { actors: trace.roster.actors, events: all, damaged_pages: reader.damaged_pages }
}

pub fn index_of(text: Str, scope: Scope = Scope {}) -> Index {
  file = trace_text.pack(text)
  index.build(trace_file.open(file), scope)
}

pub fn index_of_events(roster: Roster, all: [Event], scope: Scope = Scope {}) -> Index {
  file = file_of(roster, all)
  index.build(trace_file.open(file), scope)
}

// Who waited for whom at one tick, and what the last of them was doing.
pub data Blame { chain: List<ActorId>, state: State, core_wait: CoreWait? = none }

// Returns the blame for each tick of the path's pieces.
pub fn blame_by_tick(built: Index, path: CriticalPath) -> List<Blame> {
  var blames = List<Blame>()
  for piece in path.pieces {
    chain = path.chain(built, piece)
    blames.grow_by(piece.ticks(), Blame { chain, state: piece.state, core_wait: piece.core_wait })
  }

  blames
}
