// One run of the program, which goes through the buildings in order.
import io
import printf
import ./disk
import ./fit
import ./outline { Outline }
import ./routes { path_text }

pub type Mode = plan | apply

data Totals { buildings: Int = 0, fitting: Int = 0, created: Int = 0, failures: Int = 0 }

pub type Session { standard: Outline, mode: Mode, totals: Totals = Totals {} }

pub fn Session.new(take standard: Outline, mode: Mode) -> Session { Session { standard, mode } }

// A folder's name may hold anything, including a terminal's escape codes.
fn say(line: Str) { Console.print(printf.replace_control_chars(line)) }

fn Session.note_failure(edit self, failure: io.Error) {
  @totals.failures += 1
  io.print_error("reshape: {failure.unquoted()}")
}

fn Session.visit(edit self, building: io.Folder, name: Str) {
  found = disk.scan(building, @standard.vocabulary)
  if fit.fits(@standard, found) {
    @totals.fitting += 1
    return
  }

  say(name)
  for path in fit.required_paths(@standard, Set()).filter(path => not found.has_folder(path)) {
    if @mode == :apply {
      disk.create(building, path) catch e {
        @note_failure(e)
        continue
      }
    }

    say("  create  {path_text(path)}")
    @totals.created += 1
  }
}

// Returns whether all went well. A failure in one building doesn't stop the others.
pub fn Session.run(edit self, buildings: io.Folder) -> Bool {
  for entry in buildings.list() {
    if disk.is_hidden(entry.name) { continue }
    if entry.stat.kind == :link { say("{entry.name}: skipped, since it's a link") }
    if entry.stat.kind != :folder { continue }

    @totals.buildings += 1
    @visit(buildings.subfolder(entry.name), entry.name) catch e { @note_failure(e) }
  }

  say(@totals.summary(@mode))
  @totals.failures == 0
}

fn Totals.summary(self, mode: Mode) -> Text {
  created = if mode == :plan { "to create" } else { "created" }
  [
    "{@buildings.with_noun("building", "buildings")}: {@fitting} already in shape",
    "{@created.with_noun("section", "sections")} {created}",
  ].join(", ")
}
