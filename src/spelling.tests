fn compare(written: Str, standard: Str) -> Likeness {
  likeness(written.words().map(word => copy word), standard.words().map(word => copy word))
}

test "typos and abbreviations are graded" {
  expect word_grade("lease", "lease") == exact
  expect word_grade("laese", "lease") == one_typo
  expect word_grade("insurnce", "insurance") == one_typo
  expect word_grade("maintanence", "maintenance") == two_typos
  expect word_grade("maint", "maintenance") == abbreviation
  expect word_grade("invoice", "photo") == 0
}

test "a different word that looks alike is only a faint match" {
  expect word_grade("rest", "rent") == faint
  expect word_grade("fax", "tax") == faint
  expect word_grade("main", "maintenance") == faint
  expect word_grade("contractor", "contract") == faint
}

test "the order of words and the spaces between them don't matter" {
  expect compare("order work", "work order") == Likeness { grade: exact }
  expect compare("workorder", "work order") == Likeness { grade: exact }
  expect compare("wrok ordr", "workorder").grade < two_typos
}

test "extra and missing words lower the grade" {
  expect compare("roof photo", "photo") == Likeness { grade: some_words, has_extra_words: true }
  expect compare("order", "work order") == Likeness { grade: some_words }
  expect compare("move out", "move in") == Likeness { grade: faint, has_extra_words: true }
  expect compare("", "photo").grade == 0
}

// The definition of the distance, with no table.
fn slow_distance(a: [u8], b: [u8]) -> Int {
  if a.is_empty() or b.is_empty() { return a.size + b.size }
  var best = slow_distance(a[1..], b[1..]) + if a[0] == b[0] { 0 } else { 1 }
  best = min(best, 1 + min(slow_distance(a[1..], b), slow_distance(a, b[1..])))
  if a.size > 1 and b.size > 1 and a[0] == b[1] and a[1] == b[0] {
    best = min(best, 1 + slow_distance(a[2..], b[2..]))
  }

  best
}

type Letter = u8 where 'a' <= it <= 'c'
type ShortWord = List<Letter> where it.size <= 6

test "the edit distance matches its definition" (first: ShortWord, second: ShortWord) {
  a = first.map(letter => u8(letter))
  b = second.map(letter => u8(letter))
  expect edit_distance(a, b) == slow_distance(a, b)
}

table Sample    | text: Text {
  work          | "work"
  order         | "order"
  joined        | "workorder"
  typo          | "workordre"
  other_initial | "border"
}

test "the quick test for typos agrees with the full comparison" (
  first: List<Sample>,
  second: List<Sample>,
) {
  a = first.first_items(3).map(each => each.text)
  b = second.first_items(3).map(each => each.text)
  expect is_near(a, b) == (likeness(a, b).grade >= two_typos)
}
