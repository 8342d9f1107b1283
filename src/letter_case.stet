// Many shared drives ignore case, so an undo has to compare paths as its disk does.
import io
import unicode

// Whether a disk takes "photos" and "Photos" for two names.
pub type LetterCase = matters | is_ignored

pub fn LetterCase.on_disk_of(building: io.Folder) -> LetterCase {
  names = Set.of(building.list_names())
  has_alias = names.any(name => {
    [name.lower_ascii(), name.upper_ascii()].any(
      other => not names.has(other) and building.exists(other)
    )
  })

  if has_alias { :is_ignored } else { :matters }
}

// It's the same for all the spellings of one path.
pub fn LetterCase.key(self, path: Str) -> Text {
  if self == :is_ignored { unicode.fold_simple(path) } else { path }
}
