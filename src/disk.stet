// Reads and changes one building. An `io.Folder` follows no link, and no path leads out of it.
import file_details
import io
import unix { Metadata, Process }
import ./access_lists { AccessLists }
import ./names { Name, Vocabulary }
import ./outline_file { OutlineFile }
import ./path_parts { is_hidden, parent_and_name }
import ./permissions { Permissions }
import ./plan { Move }
import ./privacy { Audience }
import ./record/changes { Original }
import ./record/journal { Journal }
import ./routes { path_text }
import ./tree { Folder }
import ./view { View }

const max_name_bytes = 255  // Linux's limit

pub fn building_names(buildings: io.Folder) -> List<Text> {
  buildings.list()
    .filter(entry => entry.stat.kind == :folder and not is_hidden(entry.name))
    .map(entry => entry.name)
}

pub fn scan(building: io.Folder, name: Str, vocabulary: Vocabulary, source: OutlineFile) -> Folder {
  scan_folder(building, Name { text: name }, vocabulary, source)
}

fn scan_folder(
  opened: io.Folder,
  name: Name,
  vocabulary: Vocabulary,
  source: OutlineFile,
) -> Folder {
  var folder = Folder { name, audience: audience_of(file_details.metadata_of(opened)) }
  for entry in opened.list() {
    if entry.stat.kind == :folder and not is_hidden(entry.name) {
      inner = opened.subfolder(entry.name)
      folder.add_folder(scan_folder(inner, vocabulary.read(entry.name), vocabulary, source))
    } else {
      folder.add_file(entry.name)
      if source.is_at(opened, entry) { folder.has_outline = true }
    }
  }

  folder
}

pub fn create(building: io.Folder, edit record: Journal, path: [Name]) {
  claim before io.Folder.make_folders(_, new_path, _, _) {
    any Journal.announce(_, _, change) returned _ {
      change is :made(recorded) and recorded == new_path
    }
  }

  // The run that made it may have been killed before its name was synced.
  if is_folder(building, path_text(path)) { return sync_names(building, [path_text(path)]) }

  for depth in 1..=path.size {
    folder = path_text(path[..depth])
    match building.stat(folder)?.kind {
      none => {
        record.announce(building, :made(folder))
        building.make_folders(folder)
        record.confirm()
      }
      some(:folder) => {}
      some(:link) => fail building.error(folder, :link)
      some(_) => fail building.error(path_text(path), :not_folder)
    }
  }
}

pub fn remove_if_empty(building: io.Folder, edit record: Journal, path: Str) {
  claim before io.Folder.remove_folder_if_empty(_, old_path, _) {
    any Journal.announce(_, _, change) returned _ {
      change is :removed(original) and original.path == old_path
    }
  }

  if not is_folder(building, path) or not building.list_names(path).is_empty() { return }
  record.announce(building, :removed(Original.at(View.of(building), path)))
  if building.remove_folder_if_empty(path) { record.confirm() }
}

// Each step is one rename that can't replace anything, so wherever this stops, every file is whole
// and is in its old place or its new one.
pub fn carry_out(building: io.Folder, edit record: Journal, move: Move) {
  claim before io.Folder.rename_new(within, _, _, _, _) { identical(within, building) }
  claim never uses io.Folder.rename_new except [rename]

  route = move.route
  from = path_text(route.from)
  to = path_text(route.to)
  if route.to.size > 1 { create(building, edit record, route.to[..route.to.size - 1]) }
  if move.except.is_empty() or is_same_folder(building, from, to) {
    return transfer(building, edit record, from, to)
  }

  if not building.exists(to) { create_like(building, edit record, to, from) }
  for name in names_to_move(building, from, to) {
    if not move.except.has(name) {
      transfer(building, edit record, "{from}/{name}", "{to}/{name}")
    }
  }
}

// When Bob is merged into its parent, Bob/Bob lands on Bob itself. So it goes last, once Bob's own
// files are out of the way.
fn names_to_move(building: io.Folder, from: Str, to: Str) -> List<Text> {
  building.list_names(from).sorted_by(name => "{from}/".starts_with("{to}/{name}/"))
}

// A new folder could neither be given its permissions nor be removed again.
pub data HalfMade { cause: io.Error }

// A folder that takes over from another is open to the same people.
fn create_like(building: io.Folder, edit record: Journal, path: Str, original_path: Str) {
  claim before io.Folder.make_folders(_, new_path, _, _) {
    any Journal.announce(_, _, change) returned _ {
      change is :made(recorded) and recorded == new_path
    }
  }

  original = building.subfolder(original_path)
  record.announce(building, :made(path))
  {
    building.make_folders(path, mode: 0o700)
    made = building.subfolder(path)
    if not file_details.copy_permissions(original, made) {
      fail building.error(original_path, :denied)
    }

    // That left out the set-group-ID and sticky bits.
    file_details.set_metadata(made, mode: file_details.metadata_of(original).mode)

    // Or else a power cut could undo all that, and yet keep the files that were moved in.
    made.sync()
  } catch e {
    // Later moves would fill a folder that's more private than it should be, and couldn't be
    // undone.
    _ = building.remove_folder_if_empty(path) catch _ { fail HalfMade { cause: e } }
    fail e
  }

  record.confirm()
}

// Brings back a folder that a run removed. Nothing may be at its path.
pub fn create_as(building: io.Folder, path: Str, had: Permissions) {
  // Without its lists, its old mode could let its whole group in.
  claim before file_details.set_metadata(_, _, mode, _, _, _, _) {
    if mode is not none and had.lists is some(lists) {
      any AccessLists.give_to(given, _) returned _ { given == lists }
    }
  }

  building.make_folders(path, mode: 0o700)
  made = building.subfolder(path)

  // If this user may not give it away, it stays theirs.
  file_details.set_metadata(made, user: had.user) catch io.Error { reason: :denied, .. } {}

  // A list may let the folder's group in, so that has to be the right one first.
  file_details.set_metadata(made, group: had.group)
  if had.lists is some(lists) { lists.give_to(made) }
  file_details.set_metadata(made, mode: had.mode)
  made.sync()
}

// What `create_as` can be expected to give a folder, since as a rule only root may give one away.
pub fn expected_permissions(had: Permissions) -> Permissions {
  user = Process.user()
  if user == 0 { had } else { Permissions { ..had, user } }
}

// What a step that failed or was cut short did to these names may not outlast a power cut until
// this has been called, so the record mustn't rely on it before.
pub fn sync_names(building: io.Folder, paths: [Text]) {
  for path in paths {
    parent = parent_and_name(path).0
    if parent.is_empty() or View.of(building).at(parent) is :folder(_) { building.sync(parent) }
  }
}

fn is_folder(building: io.Folder, path: Str) -> Bool { building.stat(path)?.kind == :folder }

// On a disk that ignores case, as many shared drives do, "photos" and "Photos" are one folder.
fn is_same_folder(building: io.Folder, a: Str, b: Str) -> Bool {
  first = building.stat(a) else return false
  second = building.stat(b) else return false
  first.kind == :folder and first.is_same_file(second)
}

fn audience_of(folder: Metadata) -> Audience? {
  privacy.audience_of(folder.mode, folder.user, folder.group)
}

fn audience_at(building: io.Folder, path: Str) -> Audience? {
  audience_of(file_details.metadata_in(building, path) else fail building.error(path, :missing))
}

// The audiences of the folders that a path is in, from the building's own down.
fn audiences_above(building: io.Folder, path: Str) -> List<Audience> {
  (parent, some(_)) = path.cut_last('/')
    else return privacy.entering([], audience_of(file_details.metadata_of(building)))

  privacy.entering(audiences_above(building, parent), audience_at(building, parent))
}

// Whether any file at `path` or below it would be less private, if the folders above changed so.
fn has_exposed_file(building: io.Folder, path: Str, was: [Audience], now: [Audience]) -> Bool {
  if privacy.is_kept(was, now) { return false }
  if not is_folder(building, path) { return true }
  inside = privacy.entering(now, audience_at(building, path))
  building.list_names(path).any(name => has_exposed_file(building, "{path}/{name}", was, inside))
}

// Whether this rename would open a file to more people, as the disk is now. A plan can't tell if an
// earlier step will fail, or if the disk ignores case.
pub fn would_expose(building: io.Folder, from: Str, to: Str) -> Bool {
  was = audiences_above(building, from)
  not was.is_empty() and has_exposed_file(building, from, was, audiences_above(building, to))
}

// What's at this path wasn't moved, since that would have opened it to more people.
pub data Exposure { path: Text }

fn rename(building: io.Folder, edit record: Journal, from: Str, to: Str) {
  claim before io.Folder.rename_new(_, old_path, new_path, _, _) {
    any Journal.announce(_, _, change) returned _ {
      change is :renamed(original, target) and original.path == old_path and target == new_path
    }
  }

  // If the name is taken, what counts is the merge that follows.
  if building.exists(to) { fail building.error(to, :exists) }

  // The record would take a file that's missing for one that was moved.
  if not building.exists(from) { fail building.error(from, :missing) }

  record.announce(building, :renamed(Original.at(View.of(building), from), to))
  rename_privately(building, from, to)
  record.confirm()
}

pub fn rename_privately(building: io.Folder, from: Str, to: Str) {
  if would_expose(building, from, to) { fail Exposure { path: from } }
  building.rename_new(from, to)
}

// Returns false if the name is taken.
fn rename_if_free(building: io.Folder, edit record: Journal, from: Str, to: Str) -> Bool {
  rename(building, edit record, from, to) catch io.Error { reason: :exists, .. } { return false }
  true
}

// Moves a file or a folder. If its new name is taken, folders are merged and files are both kept.
fn transfer(building: io.Folder, edit record: Journal, from: Str, to: Str) {
  if rename_if_free(building, edit record, from, to) { return }

  // A hidden folder, such as .git, belongs to some program, and merging two would wreck both.
  (parent, some(name)) = to.cut_last('/') else return merge(building, edit record, from, to)
  if is_folder(building, from) and not is_hidden(name) {
    return merge(building, edit record, from, to)
  }

  var attempt = 2
  while not rename_if_free(building, edit record, from, "{parent}/{numbered(name, attempt)}") {
    attempt += 1
  }
}

fn merge(building: io.Folder, edit record: Journal, from: Str, to: Str) {
  if not is_folder(building, to) { fail building.error(to, :not_folder) }
  if is_same_folder(building, from, to) {
    // If the run stops between these, the next one reads the name as it did this one.
    rename(building, edit record, from, "{from}_")
    return rename(building, edit record, "{from}_", to)
  }

  for name in names_to_move(building, from, to) {
    transfer(building, edit record, "{from}/{name}", "{to}/{name}")
  }

  remove_if_empty(building, edit record, from)
}

// Puts the number before the extension, and shortens the rest if the name would be too long.
fn numbered(name: Str, number: Int) -> Text {
  ending = " ({number})"
  if name.cut_last('.') is (stem, some(extension))
      and not stem.is_empty()
      and Size.of(max_name_bytes - ending.size - extension.size - 1) is some(room)
      and room > 0 {
    return "{stem.first_bytes(room)}{ending}.{extension}"
  }

  "{name.first_bytes(max_name_bytes - ending.size)}{ending}"
}

test "a numbered name fits on the disk" {
  expect numbered("a.b.jpg", 2) == "a.b (2).jpg"
  expect numbered("{"a".repeat(251)}.jpg", 2) == "{"a".repeat(247)} (2).jpg"
  expect numbered("a.{"b".repeat(253)}", 10).size == 255
}
