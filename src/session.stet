// One run of the program, which goes through the buildings in order.
import io
import printf
import ./disk
import ./outline { Outline }
import ./plan { Plan }
import ./planner
import ./report { Totals }

pub type Mode = plan | apply

pub type Session { standard: Outline, mode: Mode, totals: Totals = Totals {} }

pub fn Session.new(take standard: Outline, mode: Mode) -> Session { Session { standard, mode } }

// A folder's name may hold anything, including a terminal's escape codes.
fn say(line: Str) { Console.print(printf.replace_control_chars(line)) }

fn Session.note_failure(edit self, failure: io.Error) {
  @totals.failures += 1
  io.print_error("reshape: {failure.unquoted()}")
}

// A step that fails is reported, and the others go ahead.
fn Session.carry_out(edit self, building: io.Folder, planned: Plan) {
  for move in planned.moves {
    if @mode == :apply {
      disk.carry_out(building, move) catch e {
        @note_failure(e)
        continue
      }
    }

    say(report.move_line(move))
    @totals.moved += 1
  }

  if @mode == :apply {
    for path in planned.vacated {
      disk.remove_if_empty(building, path) catch e { @note_failure(e) }
    }
  }

  for path in planned.creations {
    if @mode == :apply {
      disk.create(building, path) catch e {
        @note_failure(e)
        continue
      }
    }

    say(report.creation_line(path))
    @totals.created += 1
  }
}

fn Session.visit(edit self, building: io.Folder, name: Str) {
  planned = planner.plan_building(@standard, disk.scan(building, @standard.vocabulary))
  if planned.changes_nothing() and planned.questions.is_empty() {
    @totals.in_shape += 1
    return
  }

  say(name)
  @carry_out(building, planned)
  for question in planned.questions { say(report.question_line(@standard, question)) }
  @totals.waiting += planned.questions.size
}

// Returns whether all went well. A failure in one building doesn't stop the others.
pub fn Session.run(edit self, buildings: io.Folder) -> Bool {
  for entry in buildings.list() {
    if disk.is_hidden(entry.name) { continue }
    if entry.stat.kind == :link { say("{entry.name}: skipped, since it's a link") }
    if entry.stat.kind != :folder { continue }

    @totals.buildings += 1
    @visit(buildings.subfolder(entry.name), entry.name) catch e { @note_failure(e) }
  }

  say(@totals.summary(is_done: @mode == :apply))
  @totals.failures == 0
}
