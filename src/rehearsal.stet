// Tries a building's moves on a model of it, to find those that would open a file to more people.
// Whether one would depends on those before it, since the first folder to become a section gives
// the section its permissions.
import ./names { Name }
import ./plan { Move }
import ./privacy { Audience, entering }
import ./routes { path_text }
import ./tree { Folder }

// All that privacy depends on. With the defaults it's a new folder, which is taken to be open.
type Model {
  audience: Audience? = none,
  has_files: Bool = false,
  folders: Map<Text, Model> = Map(),
}

fn Model.of(folder: Folder) -> Model {
  Model {
    audience: folder.audience,
    has_files: not folder.files.is_empty(),
    folders: Map.of(folder.folders, inner => (copy inner.name.text, Model.of(inner))),
  }
}

fn Model.find(self, path: [Name]) -> read Model? {
  first = path.first() else return self
  (try @folders.get(first.text)).find(path[1..])
}

// The audiences of the folders that a path is in, from this one down.
fn Model.audiences_above(self, path: [Name]) -> List<Audience> {
  first = path.first() else return []
  below = if @folders.get(first.text) is some(inner) {
    inner.audiences_above(path[1..])
  } else {
    []
  }

  entering(below, @audience)
}

// Takes out all that's in the folder at `path`, but for the subfolders in `except`. The folder
// itself stays, as it does on the disk until it's empty.
fn Model.unload(edit self, path: [Name], except: [Text]) -> Model {
  if path.first() is some(first) { return @folders[first.text].unload(path[1..], except) }

  var load = Model { audience: @audience, has_files: replace(edit @has_files, false) }
  for name in @folders.keys() {
    if not except.has(name) and @folders.swap_remove(name) is some(inner) {
      load.folders[name] = inner
    }
  }

  load
}

// Wherever a folder is already there, it keeps its audience and the load's is lost.
fn Model.put(edit self, path: [Name], take load: Model) {
  if path.first() is some(first) {
    audience = if path.size == 1 { load.audience } else { none }
    return @folders.get_or_insert(first.text, Model { audience }).put(path[1..], load)
  }

  @has_files = @has_files or load.has_files
  for name, inner in load.folders { @put([Name { text: name }], inner) }
}

fn Model.remove_if_empty(edit self, path: [Name]) {
  edit inner = @folders[path[0].text]
  if path.size > 1 { return inner.remove_if_empty(path[1..]) }
  if not inner.has_files and inner.folders.is_empty() { _ = @folders.swap_remove(path[0].text) }
}

// `target` is the folder that the load would be merged into, if there is one. `was` and `now` are
// the audiences above the two.
fn is_exposed(load: Model, target: read Model?, was: [Audience], now: [Audience]) -> Bool {
  before = entering(was, load.audience)
  after = entering(now, if target is some(existing) { existing.audience } else { load.audience })
  (load.has_files and not privacy.is_kept(before, after)) or load.folders.any((name, inner) => {
    is_exposed(inner, target?.folders.get(name), before, after)
  })
}

// Makes the move, unless it would open a file to more people. Returns whether it did.
fn Model.try_move(edit self, move: Move) -> Bool {
  (from, to) = (move.route.from, move.route.to)
  load = @unload(from, move.except)
  if is_exposed(load, @find(to), @audiences_above(from), @audiences_above(to)) {
    @put(from, load)
    return false
  }

  @put(to, load)
  @remove_if_empty(from)
  true
}

// The paths of the folders that have to stay whole, if the moves are made in this order.
pub fn exposed_folders(building: Folder, moves: [Move]) -> Set<Text> {
  var model = Model.of(building), exposed = Set<Text>()
  for move in moves {
    from = move.route.from
    if any depth in 1..from.size { exposed.has(path_text(from[..depth])) } { continue }
    if not model.try_move(move) { exposed.add(path_text(from)) }
  }

  exposed
}
