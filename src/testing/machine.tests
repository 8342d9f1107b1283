// The simulated machine on which a scene runs the real main, and ways to see and change its disk.
import file_details
import io
import random
import server/scenarios { main_host, read_file, write_file }
import /src/main
import ./drawn_permissions { Permissions }
import ./fixtures { example_outline }

// Runs a scene with the file "outline", and the folder "all" with these files. Each of them holds
// its own first path.
pub fn with_buildings(outline_text: [u8], paths: [Text], scene: fn()) {
  scenarios.run(main.main, autostart: false, files: [("outline", outline_text)], () => {
    for path in paths { write_file("all/{path}", path) }
    scene()
  })
}

// Gives these folders of Oak these modes, in a building with these files and the example outline.
pub fn with_modes(paths: [Text], modes: [(Text, Int)], scene: fn()) {
  with_buildings(example_outline, paths.map(path => "Oak/{path}"), () => {
    for (folder, mode) in modes { set_access("Oak/{folder}".trim_suffix("/"), mode) }
    scene()
  })
}

pub fn by_hand(work: fn(io.Folder) fails io.Error) {
  main_host().run_function(() => work(io.Folder.open_to_edit("all")) catch e { panic("{e}") })
}

pub fn set_access(path: Str, mode: Int, user: Int = 0, group: Int = 0) {
  by_hand(all => file_details.set_metadata(all, path, mode: mode, user: user, group: group))
}

pub fn set_drawn_access(edit rng: random.Rng) {
  for folder in folders() {
    drawn = drawn_permissions.draw(edit rng)
    set_access(folder, drawn.mode, drawn.user, drawn.group)
  }
}

pub fn write_answers(lines: Str) { write_file("all/reshape-answers.jsonl", lines) }

pub fn saved_answers() -> Text { read_file("all/reshape-answers.jsonl") else "" }

pub const first_record = "all/.reshape-run-1"

fn listing() -> List<io.WalkEntry> {
  main_host().run_function(() => io.walk("all", _ => true) catch e { panic("{e}") })
}

pub fn folders() -> List<Text> {
  listing().filter(entry => entry.stat.kind == :folder).map(entry => entry.name)
}

// Leaves out the records of runs.
pub fn files() -> List<Text> {
  names = listing().filter(entry => entry.stat.kind == :file).map(entry => entry.name)
  names.filter(name => not name.starts_with(".reshape-run-"))
}

// Where each file is now, by the path that it started with.
pub fn whereabouts() -> Map<Text, Text> {
  paths = files().filter(path => path.has('/') and not path.ends_with(".jsonl"))
  found = Map.of(paths, path => (read_file("all/{path}") else panic("{path} is listed"), path))
  expect found.size == paths.size
  found
}

pub fn permissions() -> Map<Text, Permissions> {
  paths = folders()
  main_host().run_function(() => {
    all = io.Folder.open_to_read("all") catch e { panic("{e}") }
    Map.of(paths, path => {
      found =
        (file_details.metadata_in(all, path) catch e { panic("{e}") }) else panic("it's listed")
      (path, Permissions { mode: found.mode, user: found.user, group: found.group })
    })
  })
}

// Every file of every building with what it holds, and every folder with its permissions.
pub type Snapshot = (List<(Text, Text?)>, Map<Text, Permissions>)

pub fn snapshot() -> Snapshot {
  paths = files().filter(path => path.has('/'))
  (paths.map(path => (copy path, read_file("all/{path}"))), permissions())
}

pub fn change_count() -> Int { main_host().edit_disk(disk => disk.changes_tried) }
