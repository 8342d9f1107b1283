// Splits a folder's name into words and numbers.
import text_search
import unicode

// A word is in lower case, with no accents. A number has a digit, and may have letters, which are
// in upper case: "4-b" and "4B" are both 4B. Its zeros and its sign are kept, since 001 may not be
// 1, and -1 isn't.
pub type Token = word(Text) | number(Text)

// A run of letters or of digits, and the punctuation that came before it.
data Piece { gap: Text, text: Text, is_digits: Bool }

fn is_numeric(c: Char) -> Bool {
  unicode.category(c) is :decimal_number | :letter_number | :other_number
}

fn is_alphabetic(c: Char) -> Bool {
  unicode.is_letter(c) or unicode.category(c) is :nonspacing_mark | :spacing_mark
}

pub fn is_dash(c: Char) -> Bool { c is '-' | '–' | '—' | '−' }

pub fn ends_with_token(text: Str) -> Bool {
  text.char_list().last() is some(c) and (is_numeric(c) or is_alphabetic(c))
}

// Whether these end as "Apt 4", "Apt B" or "Apt 3 NE" does.
fn may_end_with_apartment(found: [Piece]) -> Bool {
  last = found.last() else return false
  follows_digits = found.get(found.size - 2)?.is_digits == true
  last.is_digits or last.text.char_count() <= if follows_digits { 2 } else { 1 }
}

fn pieces(name: Str) -> List<Piece> {
  var found = List<Piece>(), gap = "", follows_lower_case = false
  var follows_apostrophe = false
  for c in name.chars {
    is_after_apostrophe = replace(edit follows_apostrophe, c is '\'' | '’')
    if follows_apostrophe { continue }

    // "Apt 4's" isn't apartment 4S.
    is_possessive = is_after_apostrophe and c is 's' | 'S' and gap.is_empty()
    if is_possessive and may_end_with_apartment(found) { continue }

    // Nor is "Apt 4'19" apartment 419.
    is_digits = is_numeric(c)
    if is_after_apostrophe and is_digits { gap.push('\'') }

    if not is_digits and not is_alphabetic(c) {
      gap.push_char(c)
      continue
    }

    starts_camel_hump = follows_lower_case and unicode.is_upper(c)
    continues_run = gap.is_empty() and found.last()?.is_digits == is_digits
    if starts_camel_hump or not continues_run {
      found.push(Piece { gap: replace(edit gap, ""), text: "", is_digits })
    }

    found[found.size - 1].text.push_char(c)
    follows_lower_case = unicode.is_lower(c)
  }

  found
}

// In "Apt4LLease" the first L is the apartment's, and not a slip of the finger.
fn split_leading_capitals(piece: Piece) -> List<Piece> {
  letters = piece.text.char_list()
  first_lower = letters.find_where(c => unicode.is_lower(c)) else return [piece]
  if first_lower < 2 or first_lower == letters.size - 1 { return [piece] }  // as in "PDFs"
  at = letters[..first_lower - 1].sum(c => c.utf8_size())
  [Piece { ..piece, text: piece.text[..at] }, Piece { ..piece, gap: "", text: piece.text[at..] }]
}

// Whether a word that follows a number loses its first letter to it, as "4-O'Brien" makes 4O.
pub fn lends_letter(ending: Str) -> Bool { ending.char_list() is ['-', _, '\'' | '’', ..] }

// Whether this begins with a dash and then a word of two letters, as "-LL lease" does. In
// "-McDonald" they're only the start of one.
pub fn joins_two_letters(ending: Str) -> Bool {
  all = pieces(ending.replace("'s", " ").replace("’s", " "))
  first = split_leading_capitals(all.first() else return false)[0]
  [initial, second] = first.text.char_list() else return false
  is_prefix = unicode.is_upper(initial) and unicode.is_lower(second) and all.get(1)?.gap == ""
  first.gap.char_list() is [gap] and is_dash(gap) and not first.is_digits and not is_prefix
}

// Whether the first word is two capitals, as in " LL" or " (NE corner)".
pub fn begins_with_two_capitals(text: Str) -> Bool {
  pieces(text).first()?.text.char_list() is some([first, second])
    and unicode.is_upper(first)
    and unicode.is_upper(second)
}

// Whether these letters begin a number, as in B12, B-12 or PH2.
fn begins_number(letters: Piece, next: Piece) -> Bool {
  if not next.is_digits or unicode.equals_no_case(letters.text, "no") { return false }
  match letters.text.char_count() {
    1 => next.gap is "" | "-"
    2 => next.gap == ""
    else => false
  }
}

// Whether this piece goes on with the number before it, as in 2-101, 4B, 4-B or a final "4 B".
fn extends_number(piece: Piece, is_last: Bool) -> Bool {
  if piece.is_digits { return piece.gap is "" | "-" | "." }
  match piece.text.char_count() {
    1 => piece.gap is "" | "-" or (is_last and piece.gap.trim() is "" | "-")
    2 => piece.gap == ""
    else => false
  }
}

// Whether the dash before these digits is a sign, as in "Apt -1" or "-1", and not "Apt-1".
fn is_negative(digits: Piece, is_first: Bool) -> Bool {
  var gap = copy digits.gap
  if gap.pop() is not some('-' | '–' | '−') { return false }
  if gap.pop() is some(before) { before.is_space() } else { is_first }
}

pub fn split(name: Str) -> List<Token> {
  var all = List<Piece>()
  for piece in pieces(name) {
    is_joined_on = not all.is_empty() and piece.gap is "" | "-"
    if is_joined_on { all.append(split_leading_capitals(piece)) } else { all.push(piece) }
  }

  var tokens = List<Token>(), at = 0
  while at < all.size {
    first = all[at]
    at += 1
    if not first.is_digits and not (at < all.size and begins_number(first, all[at])) {
      // A letter by itself keeps its accent, since apartment Ñ isn't apartment N.
      folded = text_search.fold(first.text)
      tokens.push(:word(if folded.char_count() == 1 { unicode.lower(first.text) } else { folded }))
      continue
    }

    sign = if first.is_digits and is_negative(first, tokens.is_empty()) { "-" } else { "" }
    var number = "{sign}{first.text}"
    while at < all.size and extends_number(all[at], at == all.size - 1) {
      // The dash tells 1-12 from 11-2, but 4-B is 4B.
      if all[at].is_digits == all[at - 1].is_digits { number.add(all[at].gap.trim()) }
      number.add(all[at].text)
      at += 1
    }

    tokens.push(:number(unicode.upper(number)))
  }

  tokens
}

test "words lose their case, accents and punctuation" {
  expect split("Bob's_Café (OLD)") == [:word("bobs"), :word("cafe"), :word("old")]
  expect split("WorkOrders") == [:word("work"), :word("orders")]
  expect split("--").is_empty()
}

test "the ways to write one number agree" {
  name = each("Apt 4B", "apt4b", "APT. 4-B", "Apt #4 b", "Apt_4 - B")
  expect split(name) == [:word("apt"), :number("4B")]
}

test "different numbers stay different" {
  expect split("1-12 11-2 112") == [:number("1-12"), :number("11-2"), :number("112")]
  expect split("04 4 4½ 4.5") == [:number("04"), :number("4"), :number("4½"), :number("4.5")]
  expect split("B-12 PH2 No5") == [:number("B12"), :number("PH2"), :word("no"), :number("5")]
}

// A sign tells apartments apart, but has no bearing on what kind of number it is.
pub fn unsigned(number: Str) -> Str { number.trim_prefix("-") }
