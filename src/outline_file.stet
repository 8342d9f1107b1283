// Recognizes the outline's own file, so that no move takes it along.
import io

// `path` has no links in it. It's none for a pipe or the like.
pub type OutlineFile { stat: io.Stat, path: Text? }

pub fn OutlineFile.at(path: Path) -> OutlineFile {
  stat = io.stat(path) else fail io.error(path, :missing)
  real_path = io.real_path(path) catch io.Error { reason: :missing, .. } {
    return OutlineFile { stat, path: none }
  }

  OutlineFile { stat, path: real_path }
}

// Whether this entry of `folder` is the outline, or is a hidden folder that has it.
pub fn OutlineFile.is_at(self, folder: io.Folder, entry: io.Entry) -> Bool {
  if entry.stat.kind != :folder { return entry.stat.is_same_file(@stat) }
  steps = (@path else return false).split('/').list()
  for at, step in steps {
    if step != entry.name { continue }
    found = folder.stat(steps[at..].join("/")) catch io.Error { reason: :link | :denied, .. } {
      none
    }

    if found is some(file) and file.is_same_file(@stat) { return true }
  }

  false
}
