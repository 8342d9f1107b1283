// Where a folder may go. Every move needs a Route, and no Route leads to another apartment.
import ./dates
import ./names { Name }

// Both paths start inside one building's folder.
pub type Route { pub readonly from: List<Name>, pub readonly to: List<Name> }
  // No number leaves the path, and none joins it.
  claim every name in @from {
    every number in name.numbers { mentions(@to, number) }
  }
  claim every name in @to {
    every number in name.numbers { mentions(@from, number) }
  }

  // What was filed under one apartment is never filed under another.
  claim every before in @from {
    every after in @to {
      if before.apartment is some(was) and after.apartment is some(now) { was == now }
    }
  }

spec fn mentions(path: [Name], number: Text) -> Bool {
  any name in path { name.numbers.has(number) }
}

fn has_numbers_of(path: [Name], name: Name) -> Bool {
  claim result == every number in name.numbers { mentions(path, number) }

  name.numbers.all(number => path.any(other => other.numbers.has(number)))
}

fn are_different_apartments(a: Name, b: Name) -> Bool {
  a.apartment is not none and b.apartment is not none and a.apartment != b.apartment
}

// Of a parent such as "Finances 2019", only the year is kept. Its subject would be out of place
// under another section, and a later run would move it back.
fn shortened(name: Name) -> Name {
  if name.apartment is not none
      or not name.numbers.all(number => dates.first_part_is_year(number)) {
    return name
  }

  Name { text: name.unsigned_numbers().join(" "), numbers: name.numbers }
}

// Leads from a folder to a section. Each name on the way that has a number the section's path
// lacks is kept below the section, so 2019/Invoices goes to Financials/Invoices/2019. With
// `keeps_name`, so is the folder's own. A tenant's name isn't. Returns none if the section is for
// some other number.
pub fn Route.between(from: [Name], section: [Name], keeps_name: Bool) -> Route? {
  claim if result is some(route) { route.from == from and route.to[..section.size] == section }

  if not section.all(name => has_numbers_of(from, name)) { return none }
  if from.any(a => from.any(b => are_different_apartments(a, b))) { return none }
  if from.any(a => section.any(b => are_different_apartments(a, b))) { return none }

  own = from.last() else return Route { from, to: section }
  var kept = from[..from.size - 1].filter(name => not has_numbers_of(section, name)).map(shortened)
  if keeps_name or not has_numbers_of(section, own) { kept.push(own) }
  Route { from, to: section + kept.map(name => name.without_tenant()) }
}

// Writes a path as the disk takes it. The building itself is "".
pub fn path_text(path: [Name]) -> Text { path.map(name => name.text).join("/") }

pub fn is_inside(inner: [Name], outer: [Name]) -> Bool {
  if inner.size <= outer.size { return false }
  for at, name in outer {
    if inner[at].text != name.text { return false }
  }

  true
}
