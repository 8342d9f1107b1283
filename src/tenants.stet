// Spots a tenant's name after an apartment's number, as in "Apt 101 (Smith)", and says when it
// mustn't be dropped.
import unicode
import ./names { Name, Vocabulary }
import ./outline { Outline }
import ./placement { Location }
import ./rivals
import ./scoring
import ./spelling
import ./tokens
import ./tree { Folder }

fn is_separator(c: Char) -> Bool { c.is_space() or c is '(' | '-' | '–' | '—' }

// Whether the end of a folder's name is in round brackets, after a dash or bare. A letter by itself
// may be part of the apartment's number.
fn has_form_of_name(ending: Str) -> Bool {
  chars = unicode.trim(ending).char_list()
  start = chars.find_where(c => not is_separator(c)) else return false
  unicode.is_letter(chars[start])
    and (chars.last() == ')' or not chars[..start].has('('))
    and tokens.split(ending).all(token => token is :word(word) and word.char_count() > 1)
}

// Reads a name only as far as its last number, if the rest may be a tenant's.
fn cut_short(vocabulary: Vocabulary, name: Name) -> Name? {
  for (at, c) in unicode.char_indices(name.text) {
    if not is_separator(c) { continue }
    (start, ending) = (vocabulary.read(name.text[..at]), name.text[at..])
    if start.numbers == name.numbers
        or (not start.numbers.is_empty() and tokens.lends_letter(ending)) {
      if not tokens.ends_with_token(start.text) or not has_form_of_name(ending) { return none }
      return Name { ..start, text: name.text, tenant: ending }
    }
  }

  none
}

fn names_section(standard: Outline, word: Text) -> Bool {
  standard.sections.any(section => {
    scoring.closest_phrase([word], section).grade > spelling.faint
      or (section.is_apartment
        and section.names().any(text => spelling.is_one_of(word, Vocabulary {}.read(text).words)))
  })
}

fn holds_apartment_section(standard: Outline, folder: Folder) -> Bool {
  standard.sections.any(section => {
    section.needs_apartment and folder.folders.any(inner => {
      scoring.closest_phrase(inner.name.words, section).grade >= spelling.two_typos
    })
  })
}

// Whether a number with no word such as "Apt" is an apartment's, unlike the 2 in "2 Bedroom".
fn is_plainly_apartment(standard: Outline, at: Location, number: Str) -> Bool {
  placement.is_among_apartments(standard, at.parent)
    and number.char_list().count(c => c.is_digit()) >= 3
    and not at.may_be_date(number)
}

// How a folder's name reads without its tenant's, if it has one. `is_in_section` means that no
// folder such as Misc comes between it and `at.parent`.
pub fn look_past(standard: Outline, folder: Folder, at: Location, is_in_section: Bool) -> Name? {
  // No number is dropped with the name, and the folder is still found by its whole text.
  claim if result is some(name) {
    name.text == folder.name.text
      and (every token in tokens.split(name.tenant) { token is :word(_) })
      and (name.numbers == folder.name.numbers or tokens.lends_letter(name.tenant))
  }

  // What may be another apartment's or another building's stays held.
  claim if at.obstacle() is not none { result is none }

  if folder.name.words.is_empty() or folder.name.numbers.is_empty() { return none }
  if at.obstacle() is not none or not holds_apartment_section(standard, folder) { return none }

  name = try cut_short(standard.vocabulary, folder.name)
  if not name.may_name_apartment() { return none }
  if name.apartment is none
      and not (is_in_section and is_plainly_apartment(standard, at, name.numbers[0])) {
    return none
  }

  if names.key(name.tenant).words().any(word => names_section(standard, word)) { return none }

  // If the outline says "Rental Unit 4", then "Rental" is no subject.
  is_standard = standard.sections.any(section => section.is_named(name.without_tenant()))
  if is_standard { Name { ..name, words: [] } } else { name }
}

// Whether what would be a tenant's name may begin with the rest of the number, as in "Apt 5 LL".
pub fn may_continue_number(name: Name) -> Bool {
  tokens.joins_two_letters(name.tenant) or tokens.begins_with_two_capitals(name.tenant)
}

// Whether the building has another sort of a tenant's number, as "Apt 12" is beside "Apt 12 bis".
// `name` is what `look_past` gave for the folder.
pub fn has_rival(standard: Outline, building: Folder, folder: Folder, name: Name) -> Bool {
  number = name.apartment else name.numbers[0]
  rivals.has_rival(standard, building, number, rivals.qualifier(standard, folder.name))
}

// Whether a folder has what passes for a tenant's name, which may be all that tells its apartment
// from another.
pub fn name_tells_apart(standard: Outline, building: Folder, folder: Folder, at: Location) -> Bool {
  if rivals.qualifier(standard, at.name()).is_empty() { return false }

  // A hint reaches "Units/Misc/103 Lee" just as it does "Units/103 Lee", and would drop the name
  // from either. So the name is looked for as if the folder were directly in its section.
  name = look_past(standard, folder, at, is_in_section: true) else return false
  has_rival(standard, building, folder, name)
}
