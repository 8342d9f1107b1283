// These runs make changes in any order, since `apply` seldom moves anything twice.
import file_details
import json
import random
import system { FakeDisk }
import unix { FakeProcess, Process }
import ./access_lists { AccessLists }
import ./record/changes { Original }
import ./record/runs
import ./testing/fixtures { pick }
import ./view { Contents }

with Fs, Disk, FileInfo, FileControl = FakeDisk.new(), Process = FakeProcess.new()

// Each file holds its own first path.
fn building_with(paths: [Text]) -> io.Folder {
  for path in paths { Fs.write_file("Oak/{path}", path) }
  io.Folder.open_to_edit("Oak")
}

fn snapshot(oak: io.Folder) -> (Contents, Map<Text, Text>) {
  contents = View.of(oak).contents("top")
  files = contents.filter(((_, found)) => found is :file)
  (contents, Map.of(files, ((below, _)) => (oak.read_text("top{below}"), "top{below}")))
}

fn rename(oak: io.Folder, from: Str, to: Str) -> Change {
  original = Original.at(View.of(oak), from)
  oak.rename_new(from, to)
  :renamed(original, to)
}

fn undo_as_planned(oak: io.Folder, made: [Change]) -> Outcome {
  all = io.Folder.open_to_edit(".")
  var record = Journal.for_new_run(all)
  part = Part { building: "Oak", changes: made }
  planned = take_back(oak, edit record, part, :plan)
  expect take_back(oak, edit record, part, :apply) == planned
  planned
}

// With so few names, changes often reuse a path.
fn drawn_path(edit rng: random.Rng, depth: Size) -> Text {
  "top/{List.filled_by(depth, _ => pick(edit rng, ["a", "b", "c"])).join("/")}"
}

fn drawn_building(edit rng: random.Rng) -> io.Folder {
  oak = building_with(List.filled_by(5, _ => drawn_path(edit rng, 3)))
  for (below, _) in snapshot(oak).0 {
    file_details.set_metadata(
      oak,
      "top{below}",
      mode: pick(edit rng, [0o711, 0o2775]),
      user: rng.below(9),
    )
  }

  oak
}

fn drawn_changes(edit rng: random.Rng, oak: io.Folder) -> List<Change> {
  var made = List<Change>()
  for _ in 0..80 {
    (from, to) = (drawn_path(edit rng, rng.between(1, 3)), drawn_path(edit rng, rng.between(1, 3)))
    if oak.stat(to.cut_last('/').0)?.kind != :folder { continue }
    if oak.exists(to) {
      original = Original.at(View.of(oak), to)
      if oak.remove_folder_if_empty(to) { made.push(:removed(original)) }
    } else if oak.exists(from) and not to.starts_with("{from}/") {
      made.push(rename(oak, from, to))
    } else if rng.chance(0.3) {
      oak.make_folders(to)
      made.push(:made(to))
    }
  }

  made
}

test "any changes are undone exactly" (seed: u64) {
  var rng = random.new(seed)
  oak = drawn_building(edit rng)
  before = snapshot(oak)
  expect undo_as_planned(oak, drawn_changes(edit rng, oak)).is_complete()
  expect snapshot(oak) == before
}

test "after any work since the run, undo leaves each file where its line says, or where it was" (
  seed: u64,
) {
  var rng = random.new(seed)
  oak = drawn_building(edit rng)
  made = drawn_changes(edit rng, oak)
  left = snapshot(oak).1
  for index in 0..6 {
    path = drawn_path(edit rng, rng.between(1, 3))
    if index == 0 and oak.exists(path) { oak.remove_tree(path) }
    if not oak.exists(path) and folders_above(path).all(each => oak.stat(each)?.kind != :file) {
      Fs.write_file("Oak/{path}", "added {index}")
    }
  }

  before = snapshot(oak).1
  fates = Map.of_pairs(undo_as_planned(oak, made).files)
  after = snapshot(oak).1
  for text, path in before {
    if fates.get(path) is some(:back(old_path)) {
      expect after[text] == old_path and left[old_path] == path
    } else {
      expect after[text] == path and fates.get(path) != :gone
    }
  }
}

test "a file that moved twice only needs its first place" {
  oak = building_with(["top/a"])
  made = [rename(oak, "top/a", "top/b"), rename(oak, "top/b", "top/c")]
  (taken, fate) = each(("top/a", Fate.taken), ("top/b", Fate.back("top/a")))
  oak.save(taken, "")
  expect undo_as_planned(oak, made).files == [("top/c", fate)]
}

test "a folder that moved twice only needs its first place" {
  oak = building_with(["top/a/file"])
  made = [rename(oak, "top/a", "top/b"), rename(oak, "top/b", "top/c")]
  oak.save("top/b", "")
  expect undo_as_planned(oak, made) == Outcome { files: [("top/c/file", :back("top/a/file"))] }
  expect not oak.exists("top/c")
}

test "whichever steps of an undo fail, the next undo finishes exactly" (seed: u64) {
  var rng = random.new(seed)
  (oak, all) = (drawn_building(edit rng), io.Folder.open_to_edit("."))
  before = snapshot(oak)
  {
    var record = Journal.for_new_run(all)
    record.turn_to("Oak")
    for change in drawn_changes(edit rng, oak) { record.save([:changing(change), :changed]) }
  }

  for failure_count in [6, 3, 0] {
    Fs.failing_changes = List.filled_by(failure_count, _ => rng.below(20))
    run = runs.parse(all.read(journal.file_name(1)))
    var record = Journal.resume(all, 1, run.end)
    record.turn_to("Oak")
    part = run.parts.first() else return
    {
      outcome = take_back(oak, edit record, part, :apply)
      expect outcome.files.all(((_, fate)) => fate is :back(_))
      record.save()
    } catch _ {
      expect failure_count > 0
    }
  }

  expect snapshot(oak) == before
}

test "a subfolder with a read-only one in it goes back, though a file was added beside it" {
  oak = building_with(["top/a/old/archive/file"])
  file_details.set_metadata(oak, "top/a/old/archive", mode: 0o555)
  made = [rename(oak, "top/a", "top/b")]
  oak.save("top/b/added", "")
  expect undo_as_planned(oak, made).is_complete()
  expect oak.list_names("top/b") == ["added"]
}

test "if a folder returns as this user's own, privacy goes by that, in the plan too" {
  (keeper, fate) = each((1, Fate.exposed), (2, Fate.back("top/a/file")))
  oak = building_with(["top/a/file"])
  file_details.set_metadata(oak, "top/a", mode: 0o700, user: 1)
  made = [rename(oak, "top/a", "top/b")]
  oak.save("top/b/added", "")
  file_details.set_metadata(oak, "top/b", user: keeper)

  Fs.user = 2
  Process.own_user = 2
  expect undo_as_planned(oak, made) == Outcome { files: [("top/b/file", fate)] }
  expect View.of(oak).at("top/a") == :folder(Permissions { mode: 0o700, user: 2, group: 0 })
}

test "a folder that can't be given its lists doesn't return, and its files wait" {
  oak = building_with(["top/a/file", "top/b/other"])
  var made: List<Change> = [rename(oak, "top/a/file", "top/b/file")]
  var original = Original.at(View.of(oak), "top/a")
  oak.remove("top/a")

  // The simulated disk keeps no lists.
  lists = each(AccessLists { access: [2] }, AccessLists { default: [2] })
  original.contents = [("", :folder(Permissions { mode: 0o770, user: 0, group: 0, lists }))]
  made.push(:removed(original))

  all = io.Folder.open_to_edit(".")
  var record = Journal.for_new_run(all)
  outcome = take_back(oak, edit record, Part { building: "Oak", changes: made }, :apply)
  expect outcome.problems is [problem] and problem.starts_with("Oak/top/a: ")
  expect outcome.files.is_empty() and oak.exists("top/b/file") and not oak.exists("top/a")
}

test "a record from before lists were kept still has its folder renamed back, or else made again" {
  oak = building_with(["b/file"])
  saved = `{"building":"Oak","entries":[{"changing":{"renamed":[{"path":"a","above":[],"contents":[["",{"folder":{"mode":493,"user":0,"group":0}}],["/file","file"]]},"b"]}}]}`
  [:changing(change)] =
    json.decode_saved<journal.Line>(saved).entries else panic("it has one entry")
  is_intact = each(true, false)
  if not is_intact { oak.save("b/added", "") }

  before = oak.subfolder("b")
  expect undo_as_planned(oak, [change]) == Outcome { files: [("b/file", :back("a/file"))] }
  expect before.exists("file") == is_intact
}
