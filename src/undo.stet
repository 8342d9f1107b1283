// One undo, which takes back the latest run that's left.
import io
import system
import ./disk
import ./journal { Journal }
import ./logbook
import ./report { UndoTotals, say }
import ./reversal { Outcome }
import ./runs { Part }

pub data DamagedRecord { name: Text }

pub type Undo {
  building_names: Set<Text>,
  totals: UndoTotals = UndoTotals {},
  is_complete: Bool = true,
}

pub fn Undo.new(buildings: io.Folder) -> Undo {
  folders = buildings.list().filter(entry => {
    entry.stat.kind == :folder and not disk.is_hidden(entry.name)
  })

  Undo { building_names: Set.of(folders.map(entry => entry.name)) }
}

// Returns whether nothing was held and nothing failed.
pub fn Undo.run(edit self, buildings: io.Folder) -> Bool {
  for number in reverse journal.recorded_runs(buildings) {
    name = journal.file_name(number)
    run = runs.parse(buildings.read(name)) catch logbook.Damaged(_) { fail DamagedRecord { name } }
    left = run.parts.filter(part => not part.is_undone and not part.changes.is_empty())
    if left.is_empty() { continue }

    var record = Journal.resume(buildings, number, run.end)
    for part in left { @visit(buildings, edit record, part) }
    say(@totals.summary(is_done: true))
    return @is_complete
  }

  say("Nothing to undo")
  true
}

// A failure in one building doesn't stop the others.
fn Undo.visit(edit self, buildings: io.Folder, edit record: Journal, part: Part) {
  say(part.building)
  @totals.buildings += 1
  record.turn_to(part.building)
  outcome = if @building_names.has(part.building) {
    reversal.take_back(buildings.subfolder(part.building), edit record, part) catch e {
      Outcome { problems: [e.unquoted()] }
    }
  } else {
    reversal.give_up(part)
  }

  @show(outcome)
  record.save(if outcome.is_complete() { [:undone] } else { [] }) catch e {
    @note_problem(e.unquoted())
  }
}

fn Undo.show(edit self, outcome: Outcome) {
  for (path, fate) in outcome.files.sorted_by(file => system.raw_name_bytes(file.0)) {
    say(report.undo_line(path, fate))
    @totals.count(fate)
  }

  for message in outcome.problems { @note_problem(message) }
  @is_complete = @is_complete and outcome.is_complete()
}

fn Undo.note_problem(edit self, message: Str) {
  @is_complete = false
  report.complain(message)
}
