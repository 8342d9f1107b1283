// Reads the record of a run, which may have been cut short, damaged or forged.
import json
import ./answers { Answer }
import ./changes { Change }
import ./disk
import ./journal { Entry, Line }
import ./ledger
import ./logbook { Damaged, End }

// What a run did in one building.
pub data Part {
  building: Text,
  changes: List<Change> = [],
  unconfirmed: Change? = none,  // the run stopped here, so only the disk can say if it happened
  answers: List<Answer> = [],
  has_saved_answer: Bool = false,
}

// The parts are in the order in which the run came to them.
pub data Run { parts: List<Part>, end: End }

fn is_name(name: Str) -> Bool {
  name is not ("" | "." | "..") and not name.has('/') and not name.has(0)
}

fn is_path(path: Str) -> Bool { path.split('/').all(is_name) }

fn stays_inside(change: Change) -> Bool {
  are_ends_inside = match change {
    :made(path) => is_path(path)
    :removed(original) => is_path(original.path)
    :renamed(original, to) => is_path(original.path) and is_path(to)
  }

  are_ends_inside and ledger.effects_of(change).all(effect => is_path(effect.path()))
}

fn Part.add(edit self, take entry: Entry) {
  match take entry {
    :changing(change) => {
      if @unconfirmed is not none or not stays_inside(change) { fail Damaged {} }
      @unconfirmed = change
    }
    :changed => @changes.push(@unconfirmed.take() else fail Damaged {})
    :not_changed => _ = @unconfirmed.take() else fail Damaged {}
    :answering(answer) => @answers.push(answer)
    :answered => @has_saved_answer = true
  }
}

pub fn parse(saved: [u8]) -> Run {
  (texts, end) = logbook.parse(saved)
  var parts = Map<Text, Part>()
  for text in texts {
    Line { building, entries } = json.decode_saved<Line>(text) catch _ { fail Damaged {} }
    if not is_name(building) or disk.is_hidden(building) { fail Damaged {} }
    edit part = parts.get_or_insert(building, Part { building })
    for entry in take entries { part.add(entry) }
  }

  Run { parts: parts.values(), end }
}
