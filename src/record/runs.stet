// Reads the record of a run, which may have been cut short, damaged or forged.
import json
import ../answers { Answer }
import ../letter_case { LetterCase }
import ../path_parts { is_hidden }
import ./changes { Change, Original }
import ./journal { Entry, Line, UndoStep }
import ./ledger { Ledger, Span }
import ./logbook { Damaged, End }

// What a run did in one building.
pub data Part {
  building: Text,
  changes: List<Change> = [],
  unconfirmed: Change? = none,  // the run stopped here, so only the disk can say if it happened
  answers: List<Answer> = [],
  has_saved_answer: Bool = false,
  settled: List<Span> = [],
  open_step: UndoStep? = none,  // an undo stopped here
  has_forgotten: Bool = false,
  is_undone: Bool = false,
}

pub fn Part.ledger(self, case: LetterCase) -> Ledger {
  var left = Ledger(@changes, case)
  for span in @settled { left.settle(span) }
  left
}

// The parts are in the order in which the run came to them.
pub data Run { parts: List<Part>, end: End }

fn is_name(name: Str) -> Bool {
  name is not ("" | "." | "..") and not name.has('/') and not name.has(0)
}

fn is_path(path: Str) -> Bool { path.split('/').all(is_name) }

fn is_inside(original: Original) -> Bool {
  is_path(original.path) and original.above.size == original.path.count("/")
}

fn stays_inside(change: Change) -> Bool {
  are_ends_inside = match change {
    :made(path) => is_path(path)
    :removed(original) => is_inside(original)
    :renamed(original, to) => is_inside(original) and is_path(to)
  }

  are_ends_inside
    and ledger.effects_of(change).all(effect => effect.paths().all(path => is_path(path)))
}

fn Part.add(edit self, take entry: Entry) {
  match take entry {
    :changing(change) => {
      if @unconfirmed is not none or not stays_inside(change) { fail Damaged {} }
      @unconfirmed = change
    }
    :changed => @changes.push(@unconfirmed.take() else fail Damaged {})
    :not_changed => _ = @unconfirmed.take() else fail Damaged {}
    :answering(answer) => @answers.push(answer)
    :answered => @has_saved_answer = true
    :undoing(step) => @open_step = step
    :step_ended => @open_step = none
    :settled(span) => @settled.push(span)
    :forgot => @has_forgotten = true
    :undone => @is_undone = true
  }
}

fn Part.has_stray_span(self) -> Bool {
  row_count = @changes.sum(change => ledger.effects_of(change).size)
  var spans = copy @settled
  if @open_step is some(:returning(_, _, span)) { spans.push(span) }
  spans.any(span => not (span.start <= span.end <= row_count))
}

pub fn parse(saved: [u8]) -> Run {
  (texts, end) = logbook.parse(saved)
  var parts = Map<Text, Part>()
  for text in texts {
    Line { building, entries } = json.decode_saved<Line>(text) catch _ { fail Damaged {} }
    if not is_name(building) or is_hidden(building) { fail Damaged {} }
    edit part = parts.get_or_insert(building, Part { building })
    for entry in take entries { part.add(entry) }
  }

  if parts.any((_, part) => part.has_stray_span()) { fail Damaged {} }
  Run { parts: parts.values(), end }
}
