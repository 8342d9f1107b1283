// Finds the decisions that keep every number, and yet may file one apartment under another.
import ./answers { Decision }
import ./dates
import ./names { Name }
import ./outline { Outline }
import ./placement { Location }
import ./rivals
import ./tenants
import ./tokens
import ./tree { Folder }

// Counts the names, from the folder's own down, that have each number that may be an apartment's.
fn count_numbers(folder: Folder, edit counts: Map<Text, Int>) {
  for number in folder.name.numbers {
    if folder.name.apartment == number or not dates.first_part_is_year(number) {
      counts.increment(number)
    }
  }

  for inner in folder.folders { count_numbers(inner, edit counts) }
}

// Whether this folder's name may be all that tells an apartment in it from one elsewhere, as with
// Front/Apt 1 and Rear/Apt 1.
fn place_tells_apart(standard: Outline, building: Folder, folder: Folder) -> Bool {
  words = folder.name.words.filter(word => {
    not standard.sections.any(section => section.phrases.any(phrase => phrase.has(word)))
  })

  is_place = words.any(word => names.is_place(word))
  if not is_place and not words.has("floor") { return false }

  var inside = Map<Text, Int>(), everywhere = Map<Text, Int>()
  for inner in folder.folders { count_numbers(inner, edit inside) }
  count_numbers(building, edit everywhere)

  // A number such as 101 says its floor itself.
  inside.any((number, count) => {
    everywhere[number] > count and (is_place or not names.is_distinctive(number))
  })
}

// Whether a name that's somewhere below this number may be another apartment's.
fn may_name_another(name: Name, number: Text) -> Bool {
  if name.apartment is some(other) { return other != number }
  if name.may_name_apartment() {
    // Q1 counts as the longer, since 05-2019 does.
    other = tokens.unsigned(name.numbers[0])
    if other.size > tokens.unsigned(number).size or dates.is_fiscal_period(other) { return true }
  }

  not names.is_distinctive(number)
    and name.numbers.any(
      other => names.is_distinctive(other) and not dates.first_part_is_year(other)
    )
}

fn holds_another(folder: Folder, number: Text) -> Bool {
  folder.folders.any(inner => may_name_another(inner.name, number) or holds_another(inner, number))
}

// Whether a folder with this number may be a floor, as in 1/Apt 101, 1/101 Smith or 1/A.
pub fn holds_other_apartment(folder: Folder, number: Text) -> Bool {
  holds_another(folder, number)
    or (not names.is_distinctive(number)
      and folder.folders.any(
        inner => inner.name.may_name_apartment() and inner.name.numbers != [number]
      ))
}

// A decision would file a folder under the apartment with this number. `takes_whole_name` means
// that all of its name is taken for the apartment's, and none for a subject.
data Filing { number: Text, takes_whole_name: Bool }

fn filing_of(standard: Outline, folder: Folder, at: Location, decision: Decision) -> Filing? {
  match decision {
    :keep => none
    :open => {
      if at.name().apartment is some(number) { return Filing { number, takes_whole_name: true } }
      if not folder.name.may_name_apartment() or not at.expects_apartment(standard) { return none }
      Filing { number: try at.possible_apartment(standard), takes_whole_name: true }
    }
    :go(placement) => {
      section = standard.sections[placement.section]
      if not section.needs_apartment { return none }
      route = try placement.route
      Filing {
        number: try route.from.last()?.apartment,
        takes_whole_name: section.is_apartment or placement.section == at.parent,
      }
    }
  }
}

fn drops_name(decision: Decision) -> Bool {
  match decision {
    :keep => false
    :open => true
    :go(placement) => not placement.keeps_name
  }
}

// The 1 in Leases/1/Apt 101 is a floor or a month.
fn may_be_floor(folder: Folder, number: Text) -> Bool {
  folder.name.apartment is none and holds_other_apartment(folder, number)
}

// "Apt 3 Front" may be neither "Apt 3 Rear" nor "Apt 3".
fn qualifier_tells_apart(standard: Outline, building: Folder, name: Name, filing: Filing) -> Bool {
  own = rivals.qualifier(standard, name)
  may_be_another = own.any(word => filing.takes_whole_name or names.is_position(word))
    or (0 < own.size < name.words.size and rivals.has_namesake(building, filing.number, own))
  may_be_another and rivals.has_rival(standard, building, filing.number, own)
}

// There are four ways: by losing a place above the apartments, by taking a floor for one, by losing
// a tenant's name, or by losing a word such as Front.
pub fn may_mix_apartments(
  standard: Outline,
  building: Folder,
  folder: Folder,
  at: Location,
  decision: Decision,
) -> Bool {
  if drops_name(decision)
      and at.apartment() is none
      and place_tells_apart(standard, building, folder) {
    return true
  }

  filing = filing_of(standard, folder, at, decision) else return false
  may_be_floor(folder, filing.number)
    or tenants.name_tells_apart(standard, building, folder, at)
    or qualifier_tells_apart(standard, building, at.name(), filing)
}
