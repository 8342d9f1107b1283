// Where a folder is, and where it would go if it belonged to some section.
import ./dates
import ./names { Name }
import ./outline { Outline, SectionId, top }
import ./routes { Route, path_text }
import ./tree { Folder }

pub data Location {
  path: List<Name>,   // ends with the folder's own name
  parent: SectionId,  // what the nearest recognized folder above it stands for
}

pub fn Location.name(self) -> read Name { @path[@path.size - 1] }

pub fn Location.apartment(self) -> Text? {
  @path.first_where(name => name.apartment is not none)?.apartment
}

// Where a subfolder is, if this folder stands for no section of its own.
pub fn Location.of_subfolder(self, inner: Folder) -> Location {
  Location { ..self, path: copy @path + [copy inner.name] }
}

pub data Placement {
  section: SectionId,
  // It's none for a folder such as Leases, which holds this section of several apartments. That
  // goes nowhere itself, but each apartment's folder in it does.
  route: Route?,
  keeps_name: Bool,  // it goes inside the section, and doesn't become it
}

pub fn Placement.destination(self, standard: Outline) -> Text {
  if @route is some(route) { path_text(route.to) } else { standard.sections[@section].path }
}

pub fn Placement.leaves_in_place(self) -> Bool {
  @route is some(route) and path_text(route.to) == path_text(route.from)
}

// Whether `parent` is the section, such as Units, that the apartments are directly in.
pub fn is_among_apartments(standard: Outline, parent: SectionId) -> Bool {
  parent != top and standard.sections[parent].children.any(id => standard.sections[id].is_apartment)
}

// Whether this is where apartments' folders are usually found, as in Units or Leases.
pub fn Location.expects_apartment(self, standard: Outline) -> Bool {
  is_among_apartments(standard, @parent) or standard.sections[@parent].needs_apartment
}

// The number in a name such as "101" or "4B lease", which doesn't say that it's an apartment's.
pub fn Location.possible_apartment(self, standard: Outline) -> Text? {
  if @apartment() is not none { return none }
  [number] = @name().numbers else return none
  if dates.first_part_is_year(number) and not is_among_apartments(standard, @parent) { return none }
  number
}

// `number` is one of those in the folder's own name.
pub fn Location.may_be_date(self, number: Str) -> Bool {
  parent = @path.get(@path.size - 2) else return dates.may_be_date(number, [])
  dates.may_be_date(number, parent.numbers)
}

pub fn Location.as_apartment(self, number: Str) -> Location {
  var changed = self
  changed.path[@path.size - 1].apartment = number
  changed
}

pub fn holds_apartments(folder: Folder) -> Bool {
  folder.folders.any(inner => inner.name.may_name_apartment() or holds_apartments(inner))
}

// Returns none if the folder can't go there without changing its numbers.
pub fn place(
  standard: Outline,
  folder: Folder,
  at: Location,
  section: SectionId,
  keeps_name: Bool,
) -> Placement? {
  if standard.sections[section].needs_apartment and at.apartment() is none {
    if at.possible_apartment(standard) is some(number) {
      return place(standard, folder, at.as_apartment(number), section, keeps_name)
    }

    if standard.sections[section].is_apartment or keeps_name or not holds_apartments(folder) {
      return none
    }

    return Placement { section, route: none, keeps_name }
  }

  route = try Route.between(at.path, try standard.path_to(section, at.apartment()), keeps_name)
  Placement { section, route, keeps_name }
}

// Why no section will do for a folder. Someone has to move or rename it by hand.
pub table Obstacle  | message: Str {
  other_apartment   | "it names one apartment, but is filed under another"
  unclear_apartment | "it may name more than one apartment"
  other_building    | "it may be another building's"
  deadlock          | "it can't move until folders that would trade places are sorted out"
  exposure          | "moving it would open it to more people"
  has_outline       | "the outline is in it"
}

pub fn Location.obstacle(self) -> Obstacle? {
  name = @name()
  if name.names_building { return :other_building }
  if name.has_unclear_apartment { return :unclear_apartment }
  if name.apartment is not none and name.apartment != @apartment() { return :other_apartment }
  none
}
