// reshape plan OUTLINE BUILDINGS
// reshape apply OUTLINE BUILDINGS
//
// Exits with 1 if some of the work failed, and with 2 if none could begin.
import cli
import io
import system
import ./outline
import ./session { Mode, Session }

// Reshapes each building's folder in BUILDINGS to the standard outline in the file OUTLINE.
type Command =
  | plan(outline: cli.File, buildings: cli.File)   // show what would be done, and change nothing
  | apply(outline: cli.File, buildings: cli.File)  // do it

Command is cli.Cli

fn refuse(message: Str) -> u8 { io.report(2, "reshape: {system.unquoted_line(message)}") }

fn run(outline_path: Path, buildings_path: Path, mode: Mode) -> u8 {
  standard = outline.parse(io.read_text(outline_path)) catch outline.BadOutline(e) {
    return refuse("line {e.line_number} of the outline: {e.problem.message}")
  }

  buildings = match mode {
    :plan => io.Folder.open_to_read(buildings_path)
    :apply => io.Folder.open_to_edit(buildings_path)
  }

  _lock = buildings.lock(wait: 0s, shared: mode == :plan) catch io.Error { reason: :busy, .. } {
    return refuse("another run is working on these buildings")
  }

  var current = Session(standard, mode)
  if current.run(buildings) { 0 } else { 1 }
}

fn main() -> u8 {
  command = cli.read<Command>("reshape") catch e { return cli.report(e) }
  match command {
    :plan(standard, buildings) => run(standard.path(), buildings.path(), :plan)
    :apply(standard, buildings) => run(standard.path(), buildings.path(), :apply)
  } catch e {
    refuse(e.unquoted())
  }
}
