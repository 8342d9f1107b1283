// Spots folders that are numbered only to keep them in order, as in "01 Leases" and "02 Photos".
// Anywhere else, such a number has to stay in the path, since it may be an apartment's.
import ./names { Name }
import ./outline { Outline }
import ./scoring
import ./spelling
import ./tree { Folder }

fn position(name: Name) -> Int? {
  [number] = name.numbers else return none
  if name.words.is_empty() or name.apartment is not none { return none }
  if number.size > 2 or not name.text.starts_with(number) { return none }
  number.parse_digits(10)
}

fn spells_section(standard: Outline, name: Name) -> Bool {
  standard.sections.any(
    section => scoring.closest_phrase(name.words, section).grade >= spelling.two_typos
  )
}

// The names of the subfolders whose numbers can be dropped. A list starts with 1 and 2, and repeats
// neither a number nor a subject, as "1 Lease" and "2 Lease" would.
pub fn members(standard: Outline, folder: Folder) -> List<Text> {
  numbered = folder.folders.filter_map(inner => position(inner.name).map(at => (at, inner.name)))
  positions = Set.of(numbered.map(((at, _)) => at))
  if not positions.has(1) or not positions.has(2) or positions.size < numbered.size { return [] }

  for index, (_, name) in numbered {
    if numbered[..index].any(((_, other)) => spelling.is_near(name.words, other.words)) {
      return []
    }
  }

  sections = numbered.filter(((_, name)) => spells_section(standard, name))
  if sections.size < 2 { [] } else { sections.map(((_, name)) => name.text) }
}
