import ./routes

const example: [u8] = embed "../example/outline.txt"

test "the example outline is read" {
  outline = parse(example.utf8_lossy())
  expect outline.sections[top].children.size == 6
  expect outline.sections[4] == Section {
    name: "Invoices",
    path: "Financials/Invoices",
    parent: 2,
    synonyms: ["bills", "receipts"],
    phrases: [["invoice"], ["bill"], ["receipt"]],
    kinds: [:documents],
  }

  expect outline.sections.last()?.path == "Units/Unit \{number}/Photos"
}

test "tabs, CR LF and a byte-order mark are accepted" {
  outline = parse("\u{feff}A1x\r\n\tBee\r\n\t\tSea\r\n\tDee\r\n")
  expect outline.sections.map(section => section.path)
    == ["", "A1x", "A1x/Bee", "A1x/Bee/Sea", "A1x/Dee"]
}

test "an apartment's number is filled in only if it reads back" {
  outline = parse("Homes\n  \{number} = casa\n    Lease")
  expect outline.path_to(3, "4B").map(path => routes.path_text(path)) == "Homes/4B/Lease"
  expect outline.path_to(3, none) is none
  expect outline.path_to(3, "PH") is none
  expect outline.vocabulary.read("Casa 7").apartment == "7"
}

test "a number in a section's title isn't an apartment's" {
  expect parse("01 Leases\nSection 8").vocabulary.read("section 8").numbers.is_empty()
}

fn problem_in(text: Str) -> (Int, Problem)? {
  _ = parse(text) catch e { return (e.line_number, e.problem) }
  none
}

test "each mistake is reported with its line" {
  expect problem_in("# nothing\n") == (1, :no_sections)
  expect problem_in("Aa\n    Bb\n  Cc") == (3, :bad_indent)
  expect problem_in(each("..", "Aa/Bb", "= pics")) == (1, :bad_name)
  expect problem_in("Lease\nleases") == (2, :repeated_name)
  expect problem_in(each("Aa [music]", "Aa [mail", "Aa []")) == (1, :bad_kinds)
  expect problem_in("Aa [mail]\n Bb") == (2, :kinds_on_parent)
  expect problem_in("Unit \{number}\nSpace \{number}") == (2, :second_apartment)
  expect problem_in("Units\n Unit 1") == (2, :fixed_apartment)
}

test "any text is read or refused" (lines: List<Text>) {
  outline = parse(lines.join("\n")) catch _ { return }
  expect outline.sections[1..].all(section => not section.name.has('/'))
}
