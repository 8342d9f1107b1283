// Looks at a building as the record sees it, where a link or a hidden folder is just a file.
import file_details
import io
import unix { Metadata }
import ./disk
import ./privacy { Audience }

type Id = Int where 0 <= it < 0xffff_ffff
type ModeBits = Int where 0 <= it <= 0o7777

pub data Permissions { mode: ModeBits, user: Id, group: Id }

fn permissions_of(found: Metadata) -> Permissions {
  Permissions { mode: found.mode, user: found.user, group: found.group }
}

pub type Found = nothing | file | folder(Permissions)

// All that's at a path or below it, with each folder before its subfolders. Each is named by what
// it adds to the path, which is "" or something like "/a/b".
pub data Contents { folders: List<(Text, Permissions)> = [], files: List<Text> = [] }

// The folders that a path is in, outermost first, without the building's own.
pub fn folders_above(path: Str) -> List<Text> {
  (parent, some(_)) = path.cut_last('/') else return []
  folders_above(parent) + [parent]
}

pub type View { building: read io.Folder }

pub fn View.of(building: io.Folder) -> View { View { building } }

// There's nothing at a path that leads through a link.
pub fn View.at(self, path: Str) -> Found {
  looked_up = file_details.metadata_in(@building, path) catch io.Error { reason: :link, .. } {
    none
  }

  found = looked_up else return :nothing
  if found.kind != :folder or disk.is_hidden(path.cut_last('/').1 else path) { return :file }
  :folder(permissions_of(found))
}

pub fn View.permissions_above(self, path: Str) -> List<Permissions> {
  folders_above(path).map(folder => {
    :folder(permissions) = @at(folder) else fail @building.error(folder, :missing)
    permissions
  })
}

// The audiences of the folders that a path is in, from the building's own down.
pub fn View.audiences_above(self, path: Str) -> List<Audience> {
  folders = [permissions_of(file_details.metadata_of(@building))] + @permissions_above(path)
  folders.filter_map(folder => privacy.audience_of(folder.mode, folder.user, folder.group))
}

pub fn View.contents(self, path: Str) -> Contents {
  var contents = Contents {}
  @collect(path, "", edit contents)
  contents
}

fn View.collect(self, top: Str, below: Str, edit contents: Contents) {
  match @at("{top}{below}") {
    :nothing => {}
    :file => contents.files.push(below)
    :folder(permissions) => {
      contents.folders.push((below, permissions))
      for name in @building.list_names("{top}{below}") {
        @collect(top, "{below}/{name}", edit contents)
      }
    }
  }
}
