// Reads and changes one building. An `io.Folder` follows no link, and no path leads out of it.
import io
import ./names { Name, Vocabulary }
import ./routes { path_text }
import ./tree { Folder }

pub fn is_hidden(name: Str) -> Bool { name.starts_with(".") }

fn child_path(parent: Str, name: Str) -> Text {
  if parent.is_empty() { name } else { "{parent}/{name}" }
}

pub fn scan(building: io.Folder, vocabulary: Vocabulary) -> Folder {
  scan_folder(building, "", Name { text: "" }, vocabulary)
}

fn scan_folder(building: io.Folder, path: Str, name: Name, vocabulary: Vocabulary) -> Folder {
  var folder = Folder { name }
  for entry in building.list(path) {
    if entry.stat.kind == :folder and not is_hidden(entry.name) {
      inner = child_path(path, entry.name)
      folder.add_folder(scan_folder(building, inner, vocabulary.read(entry.name), vocabulary))
    } else {
      folder.add_file(entry.name)
    }
  }

  folder
}

pub fn create(building: io.Folder, path: [Name]) { building.make_folders(path_text(path)) }
