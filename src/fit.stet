// Compares a building with the outline, by exact names alone.
import ./names { Name }
import ./outline { Outline, SectionId, top }
import ./tree { Folder }

// Whether the building has every section, and no other folder beside one.
pub fn fits(standard: Outline, building: Folder) -> Bool { fits_section(standard, top, building) }

fn fits_section(standard: Outline, id: SectionId, folder: Folder) -> Bool {
  section = standard.sections[id]
  if section.is_leaf() { return true }

  has_every_section = section.children.map(child => standard.sections[child]).all(child => {
    child.is_apartment or folder.folders.any(inner => child.is_named(inner.name))
  })

  has_every_section and folder.folders.all(inner => {
    standard.child_named(id, inner.name) is some(child) and fits_section(standard, child, inner)
  })
}

// The path of every section that a building with these apartments should have, parents first.
pub fn required_paths(standard: Outline, apartments: Set<Text>) -> List<List<Name>> {
  var paths = List<List<Name>>()
  for id in 1..standard.sections.size {
    if standard.path_to(id, none) is some(path) { paths.push(path) }
  }

  for number in apartments {
    for id, section in standard.sections {
      if section.needs_apartment and standard.path_to(id, number) is some(path) { paths.push(path) }
    }
  }

  paths
}
