// Where a folder is, and where it would go if it belonged to some section.
import ./names { Name }
import ./outline { Outline, SectionId }
import ./routes { Route }

pub data Location {
  path: List<Name>,   // ends with the folder's own name
  parent: SectionId,  // what the nearest recognized folder above it stands for
}

pub fn Location.name(self) -> read Name { @path[@path.size - 1] }

pub data Placement {
  section: SectionId,
  route: Route,
  keeps_name: Bool,  // it goes inside the section, and doesn't become it
}

// Returns none if the folder can't go there without changing its numbers.
pub fn place(standard: Outline, at: Location, section: SectionId, keeps_name: Bool) -> Placement? {
  route = try Route.between(at.path, try standard.path_to(section, none), keeps_name)
  Placement { section, route, keeps_name }
}
