// Compares a building with the outline, by exact names alone.
import unicode
import ./names { Name }
import ./outline { Outline, SectionId, top }
import ./tree { Folder }

// Whether the building has every section, and no other folder beside one.
pub fn fits(standard: Outline, building: Folder) -> Bool { fits_section(standard, top, building) }

fn fits_section(standard: Outline, id: SectionId, folder: Folder) -> Bool {
  section = standard.sections[id]
  if section.is_leaf() { return true }

  has_every_section = section.children.map(child => standard.sections[child]).all(child => {
    child.is_apartment or folder.folders.any(inner => child.is_named(inner.name))
  })

  has_every_section and folder.folders.all(inner => {
    standard.child_named(id, inner.name) is some(child) and fits_section(standard, child, inner)
  })
}

// Whether these names, which should be buildings', are more likely those of one building's
// sections.
pub fn looks_like_one_building(standard: Outline, buildings: [Text]) -> Bool {
  known = standard.sections.flat_map(section => section.names())
  count = buildings.count(name => known.any(other => unicode.equals_no_case(name, other)))
  count >= 2 and count * 2 > buildings.size
}

// The path of every section that a building with these apartments should have, parents first.
pub fn required_paths(standard: Outline, apartments: Set<Text>) -> List<List<Name>> {
  var paths = List<List<Name>>()
  for id in 1..standard.sections.size {
    if standard.path_to(id, none) is some(path) { paths.push(path) }
  }

  for number in apartments {
    for id, section in standard.sections {
      if section.needs_apartment and standard.path_to(id, number) is some(path) { paths.push(path) }
    }
  }

  paths
}

// The outline with the building's own spelling of each apartment that's already in its place.
pub fn localized(standard: Outline, building: Folder) -> Outline {
  var local = standard
  note_apartments(standard, top, building, edit local.apartment_folders)
  local
}

fn note_apartments(standard: Outline, id: SectionId, folder: Folder, edit found: Map<Text, Text>) {
  for inner in folder.folders {
    child = standard.child_named(id, inner.name) else continue
    if standard.sections[child].is_apartment {
      found[inner.name.numbers[0]] = copy inner.name.text
    } else {
      note_apartments(standard, child, inner, edit found)
    }
  }
}
