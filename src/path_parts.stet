// Takes apart a path inside a building, such as Units/Unit 4/Lease.

// The folders that a path is in, outermost first, without the building's own.
pub fn folders_above(path: Str) -> List<Text> {
  (parent, some(_)) = path.cut_last('/') else return []
  folders_above(parent) + [parent]
}

pub fn parent_and_name(path: Str) -> (Str, Str) {
  (parent, some(name)) = path.cut_last('/') else return ("", path)
  (parent, name)
}

pub fn is_hidden(name: Str) -> Bool { name.starts_with(".") }
