// A building's folders, as they were when they were listed.
import ./kinds { Kind }
import ./names { Name }
import ./privacy { Audience }

pub data Folder {
  name: Name,
  audience: Audience? = none,  // whom it's private to, if it's private
  folders: List<Folder> = [],
  // All else that's directly inside: files, links and hidden folders.
  files: List<Text> = [],
  // How many files of each kind it holds, at any depth.
  tally: Map<Kind, Int> = Map(),
  has_outline: Bool = false,  // the outline's own file is in it, at any depth
}

pub fn Folder.add_file(edit self, name: Str) {
  @files.push(name)
  if kinds.of_file(name) is some(kind) { @tally.increment(kind) }
}

pub fn Folder.add_folder(edit self, take folder: Folder) {
  for kind, count in folder.tally { @tally.get_or_insert(kind, 0) += count }
  @has_outline = @has_outline or folder.has_outline
  @folders.push(folder)
}

pub fn Folder.folder_at(self, path: [Name]) -> read Folder? {
  first = path.first() else return self
  (try @folders.first_where(folder => folder.name.text == first.text)).folder_at(path[1..])
}

pub fn Folder.has_folder(self, path: [Name]) -> Bool { @folder_at(path) is not none }
