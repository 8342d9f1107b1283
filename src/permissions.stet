// What a record keeps of a folder, so that an undo can make it again.
import unix { Metadata }
import ./access_lists { AccessLists }

type Id = Int where 0 <= it < 0xffff_ffff
type ModeBits = Int where 0 <= it <= 0o7777

// `lists` is none if they weren't read, as in an older record.
pub data Permissions { mode: ModeBits, user: Id, group: Id, lists: AccessLists? = none }

pub fn Permissions.from_metadata(found: Metadata) -> Permissions {
  Permissions { mode: found.mode, user: found.user, group: found.group }
}
