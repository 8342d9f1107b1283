// Looks at a building as the record sees it, where a link or a hidden folder is just a file.
import file_details
import io
import ./access_lists { AccessLists }
import ./letter_case { LetterCase }
import ./path_parts { folders_above, is_hidden, parent_and_name }
import ./permissions { Permissions }
import ./privacy { Audience }

pub type Found = nothing | file | folder(Permissions)

// All that's at a path or below it, with each folder just before all that it holds. Each is named
// by what it adds to the path, which is "" or something like "/a/b".
pub type Contents = List<(Text, Found)>

pub fn without_lists(take contents: Contents) -> Contents {
  for edit entry in contents {
    if edit entry.1 is :folder(had) { had.lists = none }
  }

  contents
}

// The changes that a plan has only imagined: what would be at each name, by its folder.
pub type Overlay { case: LetterCase, folders: Map<Text, Map<Text, (Text, Found)>> = Map() }

pub fn Overlay.new(case: LetterCase) -> Overlay { Overlay { case } }

pub fn Overlay.put(edit self, path: Str, found: Found) {
  (parent, name) = parent_and_name(path)
  @folders.get_or_insert(@case.key(parent), Map())[@case.key(name)] = (name, found)
}

pub fn Overlay.rename(edit self, from: Str, to: Str, contents: Contents) {
  for (below, found) in contents {
    @put("{from}{below}", :nothing)
    @put("{to}{below}", found)
  }
}

fn Overlay.get(self, path: Str) -> Found? {
  (parent, name) = parent_and_name(path)
  (try (try @folders.get(@case.key(parent))).get(@case.key(name))).1
}

fn Overlay.names_in(self, path: Str, take names: List<Text>) -> List<Text> {
  imagined = @folders.get(@case.key(path)) else return names
  names.retain(name => not imagined.has(@case.key(name)))
  for _, (name, found) in imagined {
    if found is not :nothing { names.push(name) }
  }

  names
}

pub data View { building: read io.Folder, overlay: read Overlay? }

pub fn View.of(building: io.Folder) -> View { View { building, overlay: none } }

pub fn View.at(self, path: Str) -> Found { @overlay?.get(path) else @on_disk(path) }

// This also reads a folder's access lists, for which it has to open the folder.
fn View.with_lists_at(self, path: Str) -> Found {
  if @overlay?.get(path) is some(imagined) { return imagined }
  var found = @on_disk(path)
  if edit found is :folder(had) { had.lists = AccessLists.on(@building.subfolder(path)) }
  found
}

// There's nothing at a path that leads through a link.
fn View.on_disk(self, path: Str) -> Found {
  found = file_details.metadata_in(@building, path) catch io.Error { reason: :link, .. } { none }
  details = found else return :nothing
  if details.kind != :folder or is_hidden(parent_and_name(path).1) { return :file }
  :folder(Permissions.from_metadata(details))
}

pub fn View.names_in(self, path: Str) -> List<Text> {
  real = if @on_disk(path) is :folder(_) { @building.list_names(path) } else { [] }
  names = if @overlay is some(overlay) { overlay.names_in(path, real) } else { real }
  names.sorted()
}

pub fn View.permissions_above(self, path: Str) -> List<Permissions> {
  folders_above(path).map(folder => {
    :folder(had) = @with_lists_at(folder) else fail @building.error(folder, :missing)
    had
  })
}

// The audiences of the folders that a path is in, from the building's own down.
pub fn View.audiences_above(self, path: Str) -> List<Audience> {
  var folders: List<Permissions> = [Permissions.from_metadata(file_details.metadata_of(@building))]
  for folder in folders_above(path) {
    :folder(had) = @at(folder) else fail @building.error(folder, :missing)
    folders.push(had)
  }

  folders.filter_map(folder => privacy.audience_of(folder.mode, folder.user, folder.group))
}

pub fn View.contents(self, path: Str) -> Contents {
  var contents: Contents = []
  @collect(path, "", edit contents)
  contents
}

fn View.collect(self, top: Str, below: Str, edit contents: Contents) {
  found = @with_lists_at("{top}{below}")
  contents.push((below, found))
  if found is not :folder(_) { return }
  for name in @names_in("{top}{below}") { @collect(top, "{below}/{name}", edit contents) }
}
