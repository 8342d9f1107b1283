// Writes the record of a run. Each run has a file of its own beside the buildings, such as
// .reshape-run-3, and this folder's five modules make it up:
//
//   apply:  Change -> Journal -> Logbook -> the file
//   undo:   the file -> logbook.parse -> Run -> a Part for each building -> its Ledger
//
// - changes: a Change is one step on the disk, with all that's needed to take it back.
// - journal: writes a line of JSON before each change or answer is made, and confirms it afterward.
// - logbook: frames and syncs those lines, and tells a torn end from damage.
// - runs: reads the lines back, and refuses any that would lead out of a building.
// - ledger: spreads one building's changes into a row for each file and folder.
//
// src/reversal.stet undoes the rows, last first, and a Journal adds its progress to the same file.
import io
import json { Json }
import ../answers { Answer }
import ../disk
import ../view { View }
import ./changes { Change }
import ./ledger { Span }
import ./logbook { End, Logbook }

// A step of an undo that the next one has to look into, if this one stops during it.
pub type UndoStep = creating(Text) | returning(from: Text, to: Text, Span)

pub type Entry =
  | changing(Change)  // it's about to be made, and one of the next two follows
  | changed
  | not_changed
  | answering(Answer)  // it's about to be saved
  | answered
  | undoing(UndoStep)  // an undo is about to take this step
  | step_ended
  | settled(Span)  // it has dealt with these rows of the building's ledger
  | forgot         // it has forgotten the answers
  | undone         // it has finished with the building

pub data Line { building: Text, entries: List<Entry> }

pub Line is Json { is_saved = true }

pub fn file_name(run: Int) -> Text { "{logbook.name_prefix}{run}" }

// The numbers of the runs that have a record, oldest first.
pub fn recorded_runs(buildings: io.Folder) -> List<Size> {
  buildings.list_names()
    .filter_map(name => {
      run = try Size.of(try (try name.strip_prefix(logbook.name_prefix)).to_int())
      if file_name(run) == name { some(run) } else { none }
    })
    .sorted()
}

pub type Journal {
  book: Logbook,
  building: Text = "",
  unsaved: List<Entry> = [],
  attempt: Change? = none,  // it has been recorded, but whether it happened hasn't
}

// No file is made until there's something to record.
pub fn Journal.for_new_run(buildings: io.Folder) -> Journal {
  latest = recorded_runs(buildings).last() else 0
  Journal { book: Logbook(buildings, file_name(latest + 1), none) }
}

// An undo adds its progress to the run's record.
pub fn Journal.resume(buildings: io.Folder, run: Int, end: End) -> Journal {
  Journal { book: Logbook(buildings, file_name(run), end) }
}

pub fn Journal.turn_to(edit self, building: Str) {
  @building = building
  @unsaved.clear()
  @attempt = none
}

// The entry is saved with the next line.
pub fn Journal.note(edit self, take entry: Entry) { @unsaved.push(entry) }

// These entries, and those that were noted before them, are on the disk when this returns.
pub fn Journal.save(edit self, entries: [Entry] = []) {
  claim if succeeds and not entries.is_empty() {
    io.Appender.add returned _
      and after io.Appender.add(_, _) returned _ { io.Appender.sync returned _ }
  }

  line = Line { building: @building, entries: @unsaved + entries }
  if line.entries.is_empty() { return }
  @book.add(json.encode(line))
  @unsaved.clear()
}

// A change may only be made once this has succeeded.
pub fn Journal.announce(edit self, building: io.Folder, change: Change) {
  claim if succeeds {
    any Journal.save(_, entries) returned _ { entries.has(:changing(change)) }
  }

  @review_attempt(building)
  @save([:changing(change)])
  @attempt = change
}

pub fn Journal.confirm(edit self) {
  @attempt = none
  @note(:changed)
}

// Leaves nothing in doubt about the changes so far.
pub fn Journal.catch_up(edit self, building: io.Folder) {
  @review_attempt(building)
  @save()
}

// A change that failed may still have been made, as when only its sync failed.
fn Journal.review_attempt(edit self, building: io.Folder) {
  change = @attempt else return
  disk.sync_names(building, change.paths())
  has_happened = change.has_happened(View.of(building))
  @attempt = none
  @note(if has_happened { :changed } else { :not_changed })
}
