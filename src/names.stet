// What a folder's name says: its subject, its numbers, and which apartment or building it names.
import unicode
import ./dates
import ./spelling
import ./tokens

pub data Name {
  text: Text,
  words: List<Text> = [],  // in the singular, without filler or the "Apt" before a number
  numbers: List<Text> = [],  // all that might be an apartment's, including `apartment`
  apartment: Text? = none,  // the number that is known to be an apartment's
  is_generic: Bool = false,  // it has only filler, as "Misc files" does
  has_unclear_apartment: Bool = false,  // as in "Apt 4 & 5"
  names_building: Bool = false,  // as in "Tower B"
  tenant: Text = "",  // an end of the text, such as " (Smith)", that the other fields leave out
}

// What the outline and the building add to the reading of names.
pub data Vocabulary {
  apartment_words: List<Text> = [],
  // The `key` of each name whose number is just part of a title, such as "Section 8".
  titles: Set<Text> = Set(),
  // The building's apartments, such as PH, that would otherwise pass for words in mid-name.
  lettered_apartments: Set<Text> = Set(),
}

const filler: Set<Text> = Set.of([
  "a", "all", "and", "doc", "document", "file", "folder", "for", "info", "misc", "miscellaneous",
  "my", "of", "other", "paperwork", "record", "stuff", "the",
])

const usual_apartment_words: List<Text> = [
  "apartment", "appt", "aprt", "apt", "flat", "ste", "suite", "unit", "unti",
]

// Apartments that have a name in place of a number.
const apartment_names: List<Text> = [
  "Basement", "Downstairs", "East", "Front", "Garden", "Left", "Lower", "North", "Penthouse",
  "Rear", "Right", "South", "Upper", "Upstairs", "West",
  "One", "Two", "Three", "Four", "Five", "Six", "Seven", "Eight", "Nine", "Ten", "Eleven", "Twelve",
  "Thirteen", "Fourteen", "Fifteen", "Sixteen", "Seventeen", "Eighteen", "Nineteen", "Twenty",
]

// The words that tell apart two apartments with one number, as in "Apt 3 Back".
const position_words: List<Text> = apartment_names.map(name => name.lower_ascii()) + [
  "annex", "attic", "back", "bottom", "down", "main", "middle", "northeast", "northwest", "side",
  "southeast", "southwest", "top",
]

// The words that can join two apartments, as in "Apt 4 and 5".
const joiners: List<Text> = ["and", "or", "through", "thru", "to"]

const building_words: List<Text> = ["bld", "bldg", "block", "building", "tower", "wing"]

// It needn't be good English, since both sides of a comparison go through it.
fn singular(word: Str) -> Text {
  if word.size <= 3 { return word }
  if word.strip_suffix("ies") is some(stem) { return "{stem}y" }
  if word.strip_suffix("xes") is some(stem) { return "{stem}x" }
  word.trim_suffix("s")
}

// Is the same for names that differ only in case, punctuation or plurals.
pub fn key(text: Str) -> Text {
  tokens.split(text)
    .map(token => match token {
      :word(word) => singular(word)
      :number(number) => Text(tokens.unsigned(number))
    })
    .join(" ")
}

// A 7 or a 12 is too often a floor, a month or a place in a list.
pub fn is_distinctive(number: Str) -> Bool {
  plain = tokens.unsigned(number)
  plain.size > 2 or (plain.size == 2 and plain.parse_digits(10) is none)
}

// A short word may be an abbreviation, such as "NE" or "FR".
pub fn is_position(word: Str) -> Bool {
  word.char_count() <= 2 or spelling.is_one_of(word, position_words)
}

// Whether each has a position that the other lacks. Northeast isn't a typo for Northwest.
pub fn have_different_positions(a: [Text], b: [Text]) -> Bool {
  a.any(word => position_words.has(word) and not b.has(word))
    and b.any(word => position_words.has(word) and not a.has(word))
}

// Whether a word may mean one part of a property, as "rear" and "wing" do.
pub fn is_place(word: Str) -> Bool { is_position(word) or building_words.has(word) }

// Whether it has a number that's neither a year nor its apartment's.
pub fn Name.has_other_number(self) -> Bool {
  @numbers.any(number => @apartment != number and not dates.first_part_is_year(number))
}

pub fn Name.unsigned_numbers(self) -> List<Text> {
  @numbers.map(number => Text(tokens.unsigned(number)))
}

pub fn Name.may_have_number(self, number: Text) -> Bool {
  if not @numbers.any(own => own.starts_with(number)) { return false }
  @numbers.has(number) or (@text.cut_text(number).1 is some(ending) and tokens.lends_letter(ending))
}

pub fn Name.without_tenant(self) -> Name {
  Name { ..self, text: @text.trim_suffix(@tenant), tenant: "" }
}

pub fn Name.may_name_apartment(self) -> Bool {
  @apartment is not none
    or (@words.is_empty() and @numbers is [number] and not dates.first_part_is_year(number))
}

// A plural, as in "Units 1-9", doesn't name one apartment.
fn Vocabulary.is_apartment_word(self, word: Str) -> Bool {
  usual_apartment_words.has(word)
    or @apartment_words.has(word)
    or (not word.ends_with("s") and spelling.word_grade(word, "apartment") >= spelling.two_typos)
}

// Reads what follows a word such as "Apt": 4B, No. 4, C, or a final PH or Garden. Returns it and
// where it ends.
fn label_at(all: [tokens.Token], at: Size) -> (Text, Int)? {
  match all[at..] {
    [:number(number), ..] => (number, at + 1)
    [:word("no" | "num" | "number"), :number(number), ..] => (number, at + 2)
    [:word(word), ..] if word.char_count() <= if at == all.size - 1 { 2 } else { 1 } => {
      (unicode.upper(word), at + 1)
    }
    [:word(word)] => (try apartment_names.first_where(name => name.lower_ascii() == word), at + 1)
    else => none
  }
}

// Reads the PH in "Apt PH pics" too, if the building has that apartment.
fn Vocabulary.apartment_at(self, all: [tokens.Token], at: Size) -> (Text, Int)? {
  if label_at(all, at) is some(label) { return label }
  (letters, end) = try label_at(all.first_items(at + 1), at)
  if @lettered_apartments.has(letters) { (letters, end) } else { none }
}

fn tokens_with_joiners(text: Str) -> List<tokens.Token> {
  tokens.split(text.replace("&", " and ").replace("+", " and "))
}

// Whether a list starts with an apartment that has no number, as "Apt Garden & 4" does.
fn Vocabulary.lists_named_apartment(self, text: Str) -> Bool {
  all = tokens_with_joiners(text)
  for at in 0..all.size {
    if all[at..] is [:word(word), :word(_), :word(joiner), ..]
        and joiners.has(joiner)
        and @is_apartment_word(word)
        and label_at(all[..at + 2], at + 1) is not none {
      return true
    }
  }

  false
}

// Whether a name lists, beside its apartment, another that passes for a year or a word, as
// "Apt 4 & 2001", "Apt 1812, 1901" and "Apt 4 & Garden" do.
fn Vocabulary.lists_another(self, text: Str, apartment: Text) -> Bool {
  all = tokens_with_joiners(text)
  for at in 0..all.size {
    is_listed = match all[at..] {
      [:number(number), :number(_), ..] => number == apartment and tokens.unsigned(number).size >= 4
      [first, :word(joiner), next, ..] if joiners.has(joiner) => {
        if next is :word(word) and @is_apartment_word(word) {
          label_at(all[..at + 1], at) is not none
        } else {
          lists_years =
            first is :number(number) and number != apartment and dates.first_part_is_year(number)
          not lists_years and label_at(all, at + 2) is not none
        }
      }
      else => false
    }

    if is_listed { return true }
  }

  false
}

// Whether a dash alone joins a word of two letters to these first tokens of a name, as in
// "Apt 5-LL".
fn has_letters_joined_to(text: Str, start: [tokens.Token]) -> Bool {
  unicode.char_indices(text).any(((at, c)) => {
    tokens.is_dash(c)
      and tokens.joins_two_letters(text[at..])
      and tokens.ends_with_token(text[..at])
      and tokens.split(text[..at]) == start
  })
}

// On the 19th and 20th floors, there's no telling a year from the apartment next door.
fn is_on_floor_19_or_20(apartment: Str) -> Bool {
  dates.first_part_is_year(apartment.trim_chars(ascii_set_where(c => not c.is_digit())))
}

// Whether a name has a number beside its apartment's that may be another's, even the same one
// again.
fn has_second_number(all: [tokens.Token], numbers: [Text], apartment: Text) -> Bool {
  numbers.any(number => number != apartment and not dates.first_part_is_year(number))
    or all.count(token => token == :number(apartment)) > 1
    or (numbers.size > 1 and is_on_floor_19_or_20(apartment))
}

// Whether it's unclear where an apartment's number ends. It may have taken in a year, as in
// "Apt 4-2019", or have left out letters, as in "Apt 5-LL" and "Apt 4 B lease".
fn has_unclear_end(apartment: Str, words: [Text], has_joined_letters: Bool) -> Bool {
  dates.is_written_like_date(apartment)
    or has_joined_letters
    or words.any(word => word.char_count() == 1)
}

// An "A" is only the article between two words. In "101 A lease" it's part of the number.
fn has_letter_a(all: [tokens.Token]) -> Bool {
  for at, token in all {
    is_between_words = all.get(at - 1) is some(:word(_)) and all.get(at + 1) is some(:word(_))
    if token is :word("a") and not is_between_words { return true }
  }

  false
}

pub fn Vocabulary.read(self, text: Str) -> Name {
  // No number goes unread, unless the whole name is one of the outline's.
  claim @titles.has(key(text)) or every token in tokens.split(text) {
    if token is :number(number) { result.numbers.has(number) }
  }

  // A name is only taken for one apartment's if its other numbers are years, and its own isn't.
  claim if result.apartment is some(own) and not result.has_unclear_apartment {
    result.numbers.has(own)
      and (every number in result.numbers { number == own or dates.first_part_is_year(number) })
      and (result.numbers.size == 1 or not is_on_floor_19_or_20(own))
  }

  // That goes for the numbers as they're written, so a repeat counts too.
  claim if result.apartment is some(own) and not result.has_unclear_apartment {
    tokens.split(text).count(token => {
      token is :number(number) and (number == own or not dates.first_part_is_year(number))
    }) <= 1
  }

  all = tokens.split(text)
  var name = Name { text }, apartments = List<Text>(), has_joined_letters = false, at = 0
  while at < all.size {
    invariant every done in 0..at {
      if all[done] is :number(number) { name.numbers.has(number) }
    }

    invariant every number in apartments { name.numbers.has(number) }

    token = all[at]
    at += 1
    match token {
      :number(number) if dates.first_part_is_year(number) => name.numbers.push_unique(number)
      :number(number) => name.numbers.push(number)
      :word(word) => {
        if @apartment_at(all, at) is some((number, end)) and @is_apartment_word(word) {
          apartments.push(number)
          name.numbers.push_unique(number)
          if has_letters_joined_to(text, all[..end]) { has_joined_letters = true }
          at = end
          continue
        }

        if building_words.has(word)
            and label_at(all, at) is some((number, _))
            and not dates.first_part_is_year(number) {
          name.names_building = true
        }

        name.words.push(singular(word))
      }
    }
  }

  subject = name.words.filter(word => not filler.has(word) or (word == "a" and has_letter_a(all)))
  if apartments.first() is some(first) {
    name.has_unclear_apartment = apartments.size > 1
      or has_second_number(all, name.numbers, first)
      or (all.size > 2 and @lists_another(text, first))
      or has_unclear_end(first, name.words, has_joined_letters)
    name.apartment = first
  } else if name.numbers.is_empty() and name.words is [letter] and letter.char_count() == 1 {
    return Name { text, numbers: [unicode.upper(letter)] }
  } else if not name.numbers.is_empty() and @titles.has(key(text)) {
    return Name { text, words: subject + name.unsigned_numbers() }
  } else if not name.words.is_empty() and subject.is_empty() {
    // Its words are kept, since an outline may have a section called "Documents".
    name.is_generic = true
    return name
  } else {
    name.has_unclear_apartment = all.size > 2 and @lists_named_apartment(text)
  }

  name.words = subject
  name
}

// Reads a name again, and returns it if it turns out to have one of the `lettered_apartments`.
pub fn Vocabulary.with_lettered_apartment(self, name: Name) -> Name? {
  if name.has_unclear_apartment { return none }

  // "PH's" would be read as one word, like "Bob's".
  var text = "{name.text} "
  for ending in ["'s ", "’s ", "'S ", "’S "] { text = text.replace(ending, " ") }

  again = @read(text)
  is_new = again.numbers.any(each => @lettered_apartments.has(each) and not name.numbers.has(each))
  if is_new { Name { ..again, text: name.text } } else { none }
}
