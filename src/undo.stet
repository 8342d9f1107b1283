// One undo, which takes back the latest run that's left.
import io
import system
import ./answer_file
import ./answers { Answer }
import ./disk
import ./modes { Mode, changes_nothing }
import ./record/changes { Change }
import ./record/journal { Journal }
import ./record/logbook
import ./record/runs { Part, Run }
import ./report { UndoTotals, say }
import ./reversal { Outcome }
import ./view { View }

pub data NoSuchBuilding { name: Text }
pub data DamagedRecord { name: Text }

pub type Undo {
  building_names: Set<Text>,
  only: Text?,  // the one building to undo, if it isn't all of them
  saved_answers: List<Answer>,
  mode: Mode,
  totals: UndoTotals = UndoTotals {},
  is_complete: Bool = true,
}

pub fn Undo.new(
  buildings: io.Folder,
  take only: Text?,
  take saved_answers: List<Answer>,
  mode: Mode,
) -> Undo {
  building_names = Set.of(disk.building_names(buildings))
  if only is some(name) and not building_names.has(name) { fail NoSuchBuilding { name } }
  Undo { building_names, only, saved_answers, mode }
}

fn Undo.covers(self, part: Part) -> Bool {
  not part.is_undone and (@only is none or @only == part.building)
}

// A run may have failed or been stopped before it changed anything or saved an answer.
fn Undo.counts(self, buildings: io.Folder, part: Part) -> Bool {
  not part.changes.is_empty()
    or part.has_saved_answer
    or part.has_forgotten
    or part.answers.any(answer => @saved_answers.has(answer))
    or (part.unconfirmed is some(change) and may_have_happened(buildings, part.building, change))
}

// If there's no telling, the visit to the building reports why.
fn may_have_happened(buildings: io.Folder, name: Str, change: Change) -> Bool {
  change.has_happened(View.of(buildings.subfolder(name))) catch _ { true }
}

// Returns whether nothing was held and nothing failed.
pub fn Undo.run(edit self, buildings: io.Folder) -> Bool {
  claim if old @mode == :plan { changes_nothing() }

  for number in reverse journal.recorded_runs(buildings) {
    run = @read_run(buildings, journal.file_name(number))
    var record = Journal.resume(buildings, number, run.end)
    left = @parts_left(buildings, edit record, run.parts)
    if left.is_empty() { continue }

    for part in left { @visit(buildings, edit record, part) }
    say(@totals.summary(is_done: @mode == :apply))
    return @is_complete
  }

  say("Nothing to undo")
  true
}

fn Undo.read_run(self, buildings: io.Folder, name: Str) -> Run {
  run = runs.parse(buildings.read(name)) catch logbook.Damaged(_) { fail DamagedRecord { name } }

  // A run that was killed may not have synced what it last did to the record or the answers.
  if @mode == :apply {
    buildings.sync(name)
    buildings.sync()
  }

  run
}

fn Undo.parts_left(self, buildings: io.Folder, edit record: Journal, parts: [Part]) -> List<Part> {
  var left = List<Part>()
  for part in parts {
    if not @covers(part) { continue }
    if @counts(buildings, part) {
      left.push(part)
    } else if @mode == :apply and part.unconfirmed is not none {
      // Once an earlier run is undone, the disk will no longer show that this never happened.
      record.turn_to(part.building)
      record.save([:not_changed])
    }
  }

  left
}

// A failure in one building doesn't stop the others.
fn Undo.visit(edit self, buildings: io.Folder, edit record: Journal, part: Part) {
  claim if old @mode == :plan { changes_nothing() }

  // Whatever the record says, every rename is inside the folder of one building that was listed.
  claim before io.Folder.rename_new(within, _, _, _, _) {
    (old @building_names).has(part.building)
      and any io.Folder.subfolder(parent, name) returned opened {
        identical(parent, buildings) and name == part.building and identical(opened, within)
      }
  }

  say(part.building)
  @totals.buildings += 1
  record.turn_to(part.building)
  var outcome = if @building_names.has(part.building) {
    reversal.take_back(buildings.subfolder(part.building), edit record, part, @mode) catch e {
      Outcome { problems: [e.unquoted()] }
    }
  } else {
    reversal.give_up(part)
  }

  @forget(buildings, edit record, part) catch e { outcome.problems.push(e.unquoted()) }
  if outcome.is_complete() { record.note(:undone) }
  if @mode == :apply {
    record.save() catch e { outcome.problems.push(e.unquoted()) }
  }

  @show(outcome)
}

fn Undo.forget(edit self, buildings: io.Folder, edit record: Journal, part: Part) {
  if part.has_forgotten or part.answers.is_empty() { return }
  kept = answers.without(@saved_answers, part.answers)
  if @mode == :apply and kept.size < @saved_answers.size {
    answer_file.save(buildings, kept.map(answer_file.line_for))
  }

  @totals.forgotten += @saved_answers.size - kept.size
  @saved_answers = kept
  record.note(:forgot)
}

fn Undo.show(edit self, outcome: Outcome) {
  for (path, fate) in outcome.files.sorted_by(file => system.raw_name_bytes(file.0)) {
    say(report.undo_line(path, fate))
    @totals.count(fate)
  }

  for message in outcome.problems { report.complain(message) }
  @is_complete = @is_complete and outcome.is_complete()
}
