// The changes that a run makes to a building, with all that's needed to take each one back.
import ../permissions { Permissions }
import ../view { Contents, View }

// A file or a folder, as it was just before it left its path.
pub data Original { path: Text, above: List<Permissions>, contents: Contents }

pub fn Original.at(now: View, path: Str) -> Original {
  Original { path, above: now.permissions_above(path), contents: now.contents(path) }
}

// The disk makes each of these in one step. Only empty folders are made or removed.
pub type Change = made(Text) | removed(Original) | renamed(Original, to: Text)

// The names that it adds or removes.
pub fn Change.paths(self) -> List<Text> {
  match self {
    :made(path) => [path]
    :removed(original) => [original.path]
    :renamed(original, to) => [to, original.path]
  }
}

// For a change that failed or was cut short.
pub fn Change.has_happened(self, now: View) -> Bool {
  match self {
    :made(path) => now.at(path) is :folder(_)
    :removed(original) => now.at(original.path) is not :folder(_)
    :renamed(original, to) => {
      now.at(original.path) is :nothing
        or original.contents.any(
          ((below, found)) => found is :file and now.at("{to}{below}") is :file
        )
    }
  }
}
