// Finds the decisions that keep every number, and yet may file one apartment under another.
import ./answers { Decision }
import ./dates
import ./names { Name }
import ./outline { Outline }
import ./placement { Location }
import ./spelling
import ./tenants
import ./tokens
import ./tree { Folder }

// The words of a name that aren't those of an apartment's sections: "front" in "Apt 3 Front lease".
fn qualifier(standard: Outline, name: Name) -> List<Text> {
  name.words.filter(word => {
    not standard.sections.any(section => {
      section.needs_apartment and section.phrases.any(phrase => spelling.is_one_of(word, phrase))
    })
  })
}

fn are_same_qualifier(a: [Text], b: [Text]) -> Bool {
  spelling.is_near(a, b) and not names.have_different_positions(a, b)
}

// Whether some folder in `folder` has this number, with another qualifier or with none.
fn has_rival(standard: Outline, folder: Folder, number: Text, own_qualifier: [Text]) -> Bool {
  folder.folders.any(inner => {
    is_rival = inner.name.may_have_number(number)
      and not are_same_qualifier(qualifier(standard, inner.name), own_qualifier)
    is_rival or has_rival(standard, inner, number, own_qualifier)
  })
}

// Whether what passes for a tenant's name may be all that tells this apartment from another, as
// with "Apt 12 bis" and "Apt 12". `name` is how the folder's name reads without it.
pub fn tenant_has_rival(standard: Outline, building: Folder, folder: Folder, name: Name) -> Bool {
  number = name.apartment else name.numbers[0]
  has_rival(standard, building, number, qualifier(standard, folder.name))
}

// Whether some folder in `folder` has this number and just these words.
fn has_namesake(folder: Folder, number: Text, words: [Text]) -> Bool {
  folder.folders.any(inner => {
    is_namesake = inner.name.numbers.has(number) and spelling.is_near(inner.name.words, words)
    is_namesake or has_namesake(inner, number, words)
  })
}

// Counts the names, from the folder's own down, that have each number that may be an apartment's.
fn count_numbers(folder: Folder, edit counts: Map<Text, Int>) {
  for number in folder.name.numbers {
    if folder.name.apartment == number or not dates.first_part_is_year(number) {
      counts.increment(number)
    }
  }

  for inner in folder.folders { count_numbers(inner, edit counts) }
}

// Whether this folder's name may be all that tells an apartment in it from one elsewhere, as with
// Front/Apt 1 and Rear/Apt 1.
fn tells_apartments_apart(standard: Outline, building: Folder, folder: Folder) -> Bool {
  words = folder.name.words.filter(word => {
    not standard.sections.any(section => section.phrases.any(phrase => phrase.has(word)))
  })

  is_place = words.any(word => names.is_place(word))
  if not is_place and not words.has("floor") { return false }

  var inside = Map<Text, Int>(), everywhere = Map<Text, Int>()
  for inner in folder.folders { count_numbers(inner, edit inside) }
  count_numbers(building, edit everywhere)

  // A number such as 101 says its floor itself.
  inside.any((number, count) => {
    everywhere[number] > count and (is_place or not names.is_distinctive(number))
  })
}

// Whether a name that's somewhere below this number may be another apartment's.
fn may_name_another(name: Name, number: Text) -> Bool {
  if name.apartment is some(other) { return other != number }
  if name.may_name_apartment() {
    // Q1 counts as the longer, since 05-2019 does.
    other = tokens.unsigned(name.numbers[0])
    if other.size > tokens.unsigned(number).size or dates.is_fiscal_period(other) { return true }
  }

  not names.is_distinctive(number)
    and name.numbers.any(
      other => names.is_distinctive(other) and not dates.first_part_is_year(other)
    )
}

fn holds_another(folder: Folder, number: Text) -> Bool {
  folder.folders.any(inner => may_name_another(inner.name, number) or holds_another(inner, number))
}

// Whether a folder with this number may be a floor, as in 1/Apt 101, 1/101 Smith or 1/A.
pub fn holds_other_apartment(folder: Folder, number: Text) -> Bool {
  holds_another(folder, number)
    or (not names.is_distinctive(number)
      and folder.folders.any(
        inner => inner.name.may_name_apartment() and inner.name.numbers != [number]
      ))
}

pub fn may_mix_apartments(
  standard: Outline,
  building: Folder,
  folder: Folder,
  at: Location,
  decision: Decision,
) -> Bool {
  drops_name = match decision {
    :keep => false
    :open => true
    :go(placement) => not placement.keeps_name
  }

  if drops_name and at.apartment() is none and tells_apartments_apart(standard, building, folder) {
    return true
  }

  // `is_whole` means that all of the name is taken for the apartment's, and none for a subject.
  (apartment, is_whole) = match decision {
    :keep => return false
    :open if at.name().apartment is not none => (copy at.name().apartment, true)
    :open => {
      if not folder.name.may_name_apartment() or not at.expects_apartment(standard) { return false }
      (at.possible_apartment(standard), true)
    }
    :go(placement) => {
      section = standard.sections[placement.section]
      if not section.needs_apartment { return false }
      route = placement.route else return false
      (route.from.last()?.apartment, section.is_apartment or placement.section == at.parent)
    }
  }

  number = apartment else return false

  // The 1 in Leases/1/Apt 101 is a floor or a month.
  if folder.name.apartment is none and holds_other_apartment(folder, number) { return true }

  // "Apt 3 Front" may be neither "Apt 3 Rear" nor "Apt 3", and nor may "Apt 3 (Smith)".
  own = qualifier(standard, at.name())
  if not own.is_empty()
      and tenants.look_past(standard, folder, at, is_in_section: true) is some(name)
      and tenant_has_rival(standard, building, folder, name) {
    return true
  }

  may_be_another = own.any(word => is_whole or names.is_position(word))
    or (0 < own.size < at.name().words.size and has_namesake(building, number, own))
  may_be_another and has_rival(standard, building, number, own)
}
