// Spots folders that are numbered only to keep them in order, as in "01 Bills" and "02 Photos".
// Anywhere else, such a number has to stay in the path, since it may be an apartment's.
import ./names { Name }
import ./outline { Outline, SectionId }
import ./placement { Location }
import ./scoring
import ./spelling
import ./tree { Folder }

// A subfolder whose name starts with a small number.
data Entry {
  name: read Name,
  position: Int,
  sections: List<SectionId>,  // those that its words spell
  suits_one_apartment: Bool,  // as "2 Photos" does
}

fn position(name: Name) -> Int? {
  [number] = name.numbers else return none
  if name.words.is_empty() or name.apartment is not none { return none }
  if number.size > 2 or not name.text.starts_with(number) { return none }
  number.parse_digits(10)
}

fn entry_for(standard: Outline, folder: Folder, parent: Location) -> Entry? {
  at = try position(folder.name)
  var sections = List<SectionId>()
  for id, section in standard.sections {
    grade = scoring.closest_phrase(folder.name.words, section).grade
    if grade >= spelling.two_typos { sections.push(id) }
  }

  suits_one_apartment = parent.apartment() is none
    and sections.any(id => standard.sections[id].needs_apartment)
    and not placement.holds_apartments(folder)
  Entry { name: folder.name, position: at, sections, suits_one_apartment }
}

// The names of the subfolders whose numbers can be dropped. A list counts up from 1 with no gap,
// and repeats neither a number nor a subject, as "1 Lease" and "2 Lease" would.
fn members(standard: Outline, folder: Folder, at: Location, apartments: Set<Text>) -> List<Text> {
  entries = folder.folders.filter_map(inner => entry_for(standard, inner, at))
  positions = Set.of(entries.map(entry => entry.position))
  if positions.size < entries.size { return [] }

  for index, entry in entries {
    if entries[..index].any(other => spelling.is_near(entry.name.words, other.name.words)) {
      return []
    }
  }

  var length = 0
  while positions.has(length + 1) { length += 1 }
  listed = entries.filter(entry => entry.position <= length and not entry.sections.is_empty())
  if listed.size < 2 or listed.all(entry => entry.suits_one_apartment) { return [] }

  listed
    .filter(entry => not (entry.suits_one_apartment and apartments.has(entry.name.numbers[0])))
    .filter(entry => entries.count(other => other.sections.any(id => entry.sections.has(id))) == 1)
    .map(entry => entry.name.text)
}

// The name of each subfolder, without its number if that's just its place in a list. `apartments`
// are those that the building is known to have.
pub fn unnumbered_names(
  standard: Outline,
  folder: Folder,
  at: Location,
  apartments: Set<Text>,
) -> List<Name> {
  claim result.size == folder.folders.size

  // All that's ever dropped is one or two digits from the start of a name that names no apartment.
  claim every index, inner in folder.folders {
    name = inner.name
    result[index] == name
      or (name.apartment is none
        and name.numbers is [number]
        and number.size <= 2
        and name.text.starts_with(number)
        and number.parse_digits(10) is not none)
  }

  listed = members(standard, folder, at, apartments)
  folder.folders.map(inner => {
    is_listed = listed.has(inner.name.text) and position(inner.name) is not none
    if is_listed { Name { ..inner.name, numbers: [] } } else { inner.name }
  })
}
