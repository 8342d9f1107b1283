// Some paths in a building, each with all that's below it.
import ./letter_case { LetterCase }
import ./path_parts { folders_above }

pub type Territory { case: LetterCase, tops: Set<Text> = Set(), above: Set<Text> = Set() }

pub fn Territory.new(case: LetterCase) -> Territory { Territory { case } }

pub fn Territory.add(edit self, path: Str) {
  key = @case.key(path)
  @above.extend(folders_above(key))
  @tops.add(key)
}

pub fn Territory.overlaps(self, path: Str) -> Bool {
  key = @case.key(path)
  @tops.has(key) or @above.has(key) or folders_above(key).any(folder => @tops.has(folder))
}

test "a path overlaps those above and below it, but not those beside it" {
  var territory = Territory(:is_ignored)
  territory.add("A/b")
  expect territory.overlaps(each("a", "a/B", "a/b/c"))
  expect not territory.overlaps(each("b", "a/c", "a/bb"))
}
