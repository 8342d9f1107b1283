// How closely a folder's words spell the name of a section.

// The grades of likeness, out of 100. src/scoring.stet adds the other evidence to them.
pub const exact = 100
pub const one_typo = 90
pub const two_typos = 80
pub const abbreviation = 70
pub const some_words = 55
pub const faint = 35

// `has_extra_words` means that the folder's name says more than the section's, as "Roof photos"
// does beside "Photos".
pub data Likeness { grade: Int = 0, has_extra_words: Bool = false }

// The fewest insertions, deletions, replacements and swaps of neighbors that turn `a` into `b`.
fn edit_distance(a: [u8], b: [u8]) -> Int {
  var row = List.filled_by(b.size + 1, j => Int(j))
  var above = copy row, two_above = copy row
  for i in 1..=a.size {
    swap(edit two_above, edit above)
    swap(edit above, edit row)
    row[0] = i
    for j in 1..=b.size {
      replaced = above[j - 1] + if a[i - 1] == b[j - 1] { 0 } else { 1 }
      row[j] = min(replaced, min(above[j], row[j - 1]) + 1)
      if i > 1 and j > 1 and a[i - 1] == b[j - 2] and a[i - 2] == b[j - 1] {
        row[j] = min(row[j], two_above[j - 2] + 1)
      }
    }
  }

  row[b.size]
}

// A short word, or one with another first letter, is too often a different word to count as a
// typo: "rent" and "rest", or "taxes" and "faxes".
pub fn word_grade(written: Str, standard: Str) -> Int {
  if written == standard { return exact }
  longest = max(written.size, standard.size)
  shortest = min(written.size, standard.size)
  if shortest < 3 { return 0 }

  if longest - shortest >= 2 {
    if standard.starts_with(written) {
      return if shortest >= 5 { abbreviation } else { faint }
    }

    if written.starts_with(standard) { return faint }  // A contractor isn't a contract.
  }

  if longest - shortest > 2 { return 0 }
  edits = edit_distance(written, standard)
  if written[0] == standard[0] {
    if edits == 1 and longest >= 5 { return one_typo }
    if edits == 2 and longest >= 8 { return two_typos }
  }

  if edits <= 2 and edits * 5 <= longest * 2 { faint } else { 0 }
}

pub fn is_one_of(written: Str, words: [Text]) -> Bool {
  words.any(word => word_grade(written, word) >= two_typos)
}

// Compares two names word by word, in any order, and also with their spaces left out.
pub fn likeness(written: [Text], standard: [Text]) -> Likeness {
  if written.is_empty() or standard.is_empty() { return Likeness {} }

  var unpaired = copy written, pair_count = 0, weakest = exact
  for word in standard {
    closest = unpaired.find_max_by(other => word_grade(other, word)) else break
    grade = word_grade(unpaired[closest], word)
    if grade == 0 { continue }
    _ = unpaired.remove(closest)
    pair_count += 1
    weakest = min(weakest, grade)
  }

  has_extra_words = not unpaired.is_empty()
  lacks_words = pair_count < standard.size
  if not has_extra_words and not lacks_words { return Likeness { grade: weakest } }

  if written.size != standard.size {
    joined = word_grade(written.join(""), standard.join(""))
    if joined >= one_typo { return Likeness { grade: joined } }
  }

  if pair_count == 0 { return Likeness {} }
  is_faint = weakest < two_typos or (has_extra_words and lacks_words)
  Likeness { grade: if is_faint { faint } else { some_words }, has_extra_words }
}

// Whether two names differ by no more than typos. It's quick to say no, since each folder is
// compared with every answer so far.
pub fn is_near(written: [Text], standard: [Text]) -> Bool {
  initials_agree = if written.size == standard.size {
    written.all(word => standard.any(other => other.get(0) == word.get(0)))
  } else {
    written.first()?.get(0) == standard.first()?.get(0)
  }

  initials_agree and likeness(written, standard).grade >= two_typos
}
