// reshape plan OUTLINE BUILDINGS
// reshape apply [--no-questions] OUTLINE BUILDINGS
// reshape undo [--plan] [--building NAME] BUILDINGS
//
// Exits with 1 if some of the work failed or `undo` held a file, and with 2 if none could begin.
import cli
import file_details
import io
import system
import unix { FileControl }
import ./answer_file
import ./answers { Answer }
import ./command_line { Arguments }
import ./disk
import ./fit
import ./modes { Mode }
import ./outline
import ./outline_file { OutlineFile }
import ./record/journal { Journal }
import ./reversal
import ./session { Session }
import ./undo { Undo }

// No file is deleted or written over, apart from the saved answers and the records. These are the
// only calls that can change the disk.
claim never uses files except [
  files.read,
  io.Folder.open_to_edit,
  io.Folder.lock,
  io.Folder.rename_new,
  io.Folder.make_folders,
  io.Folder.remove_folder_if_empty,
  io.Folder.save,
  io.Folder.sync,
  file_details.copy_permissions,
  file_details.set_metadata,
  FileControl.set_attribute,
  io.Folder.create_new,
  io.Folder.open_appender,
  io.Appender.add,
  io.Appender.cut_to,
  io.Appender.sync,
]

claim before io.Folder.save(_, path, _, _, _) { path == answer_file.name }

// Only a record is written in any other way, and it's private from the start.
claim never uses io.Folder.create_new except [Journal.save]
claim never uses io.Folder.open_appender except [Journal.save]

claim before io.Folder.create_new(_, path, _, mode, _) {
  path.starts_with(".reshape-run-") and mode == 0o600
}

claim before io.Folder.open_appender(_, path, _, _, mode, _) {
  path.starts_with(".reshape-run-") and mode == 0o600
}

// Both ends of every rename are inside one open folder. `disk.carry_out` and `Undo.visit` say which
// that is.
claim before io.Folder.rename_new(_, _, _, _, into) { into is none }
claim never uses io.Folder.rename_new except [disk.carry_out, reversal.take_back]

// Each rename has just been found to open no file to more people.
claim before io.Folder.rename_new(within, from, to, _, _) {
  last disk.would_expose(within, from, to) returned false
}

// Apart from an undo, a building is only changed by carrying out a plan, so the claims on Plan
// cover every other change.
claim never uses Session.carry_out except [Session.visit]
claim never uses disk.carry_out except [Session.carry_out]
claim never uses disk.create_as except [reversal.take_back]
claim never uses io.Folder.make_folders except [Session.carry_out, reversal.take_back]
claim never uses io.Folder.remove_folder_if_empty except [Session.carry_out, reversal.take_back]
claim never uses file_details.copy_permissions except [disk.carry_out]
claim never uses file_details.set_metadata except [disk.carry_out, reversal.take_back]
claim never uses FileControl.set_attribute except [file_details.copy_permissions, disk.create_as]

fn refuse(message: Str) -> u8 { io.report(2, "reshape: {system.unquoted_line(message)}") }

data Busy {}
data OneBuilding { name: Text }

fn open_buildings(path: Path, mode: Mode) -> (io.Folder, io.Lock, List<Answer>) {
  buildings = match mode {
    :plan => io.Folder.open_to_read(path)
    :apply => io.Folder.open_to_edit(path)
  }

  lock = buildings.lock(wait: 0s, shared: mode == :plan) catch io.Error { reason: :busy, .. } {
    fail Busy {}
  }

  (buildings, lock, answer_file.load(buildings))
}

fn run(outline_path: Path, buildings_path: Path, mode: Mode, is_asking: Bool) -> u8 {
  standard = outline.parse(io.read_text(outline_path)) catch outline.BadOutline(e) {
    return refuse("line {e.line_number} of the outline: {e.problem.message}")
  }

  source = OutlineFile.at(outline_path)
  (buildings, _lock, saved_answers) = open_buildings(buildings_path, mode)
  if fit.looks_like_one_building(standard, disk.building_names(buildings)) {
    fail OneBuilding { name: buildings.name }
  }

  var current = Session(standard, source, saved_answers, mode, is_asking)
  if current.run(buildings) { 0 } else { 1 }
}

fn run_undo(buildings_path: Path, only: Text?, mode: Mode) -> u8 {
  (buildings, _lock, saved_answers) = open_buildings(buildings_path, mode)
  var current = Undo(buildings, only, saved_answers, mode)
  if current.run(buildings) { 0 } else { 1 }
}

pub fn main() -> u8 {
  // Neither `plan` nor `undo --plan` changes anything.
  claim if (any cli.read<Arguments> returned given {
    given.command is some(:plan(_, _)) or (given.command is none and given.plan)
  }) {
    modes.changes_nothing()
  }

  command_line.check_usage() catch e { return cli.report(e) }
  arguments = cli.read<Arguments>("reshape") catch e { return cli.report(e) }
  match arguments.command {
    some(:plan(standard, buildings)) =>
      run(standard.path(), buildings.path(), :plan, is_asking: false)
    some(:apply(standard, buildings, options)) => {
      run(standard.path(), buildings.path(), :apply, is_asking: not options.no_questions)
    }
    none => {
      buildings = arguments.buildings else panic("the usage was checked")
      run_undo(buildings.path(), arguments.building, if arguments.plan { :plan } else { :apply })
    }
  } catch e {
    match e {
      io.Error(failure) => refuse(failure.unquoted())
      Busy(_) => refuse("another run is working on these buildings")
      OneBuilding(folder) => {
        refuse("{folder.name} looks like one building, so give the folder that it's in")
      }
      answer_file.BadAnswer(bad) => {
        refuse("line {bad.line_number} of {answer_file.name} isn't an answer")
      }
      undo.NoSuchBuilding(wanted) => refuse("{wanted.name} isn't a building")
      undo.DamagedRecord(record) => refuse("the record {record.name} is damaged")
    }
  }
}
