fn name_of(text: Str) -> Name { Vocabulary {}.read(text) }

test "a name's words leave out filler and plurals" {
  expect name_of("The Utilities and Taxes files").words == ["utility", "tax"]
  expect name_of("Misc Stuff").is_generic
  expect not name_of("Misc Photos").is_generic
}

test "an apartment is read however it's written" {
  name = name_of(each("Apt 4B", "Unit No. 4-b", "Appartment 4B", "suite#4B", "Apt 4B files"))
  expect name == Name { text: name.text, numbers: ["4B"], apartment: "4B" }
}

test "an apartment may have letters alone, or a word from the outline" {
  expect name_of("Apt C lease").apartment == "C"
  expect name_of("Unit PH").apartment == "PH"
  expect name_of("apt GARDEN").apartment == "Garden"
  expect name_of("c").numbers == ["C"]
  expect Vocabulary { apartment_words: ["wohnung"] }.read("Wohnung 3").apartment == "3"
}

test "a number with no word such as Apt is kept, but isn't taken for an apartment" {
  name = name_of(each("101", "Invoice #101", "Units 101", "Site 101"))
  expect name.numbers == ["101"] and name.apartment is none
  expect name_of("Unit Photos").apartment is none
}

test "a name that may mean two apartments is unclear" {
  expect name_of(
    each("Apt 4 & 5", "Apt 4 to Apt 5", "Apt 4 B lease", "Apt B 4")
  ).has_unclear_apartment
  expect not name_of("Apt 4 lease 2019").has_unclear_apartment
}

test "a second apartment may pass for a year or a word" {
  text = each(
    "Apt 2001 & 2002",
    "Apt 2001 lease 2002",
    "Apt 2001A, 2002",
    "Apt 1812, 1901",
    "Apt 4 and 2001",
    "Apt 4 lease + 2001 lease",
    "2001 & Apt 4",
    "Apt 901 to 1901",
    "Apt 4 & Garden",
    "Apt Garden or 101A",
    "Apt 2001 & Garden",
    "Apt PH & Apt Garden",
  )
  expect name_of(text).has_unclear_apartment
}

test "a year beside an apartment is just a year, if it can't be a second apartment" {
  text = each(
    "Apt 2001 lease",
    "Apt 1801 lease 2019",
    "2019 Apt 1801",
    "Lease, Apt 4, 2019",
    "Apt 4 leases 2019 & 2020",
    "Letters to Apt 4",
  )
  expect name_of(text).apartment is not none and not name_of(text).has_unclear_apartment
}

test "an apartment's number neither gains a letter nor loses one" {
  expect name_of(each("Apt 4's lease", "APT 4’S")).apartment == "4"
  expect name_of("Apt 4B's").apartment == "4B"
  expect name_of("Apt 3 NE's lease").words == ["ne", "lease"]
  expect name_of("Apt 4 'S'").apartment == "4S"
  expect name_of("Apt ñ").apartment == "Ñ"
  expect name_of(each("101 A lease", "A 101 lease", "A lease")).words == ["a", "lease"]
  expect name_of("Report a leak").words == ["report", "leak"]
}

test "however a name's parts run together, it's read as its own apartment or held as unclear" {
  apartment = each("4", "4L", "4B", "101", "B12", "2-101", "2001", "2001A")
  gap = each("", " ", "-", ".", "_", " - ", ", ")
  rest = each("Lease", "Photos", "Bills", "'19", "’19 Lease", "2019", "2019-05 Lease", "05-2019")
  if gap == "" and rest[0].is_digit() { return }  // Nobody could tell where the number ends.

  name = name_of("{each("Apt ", "Unit")}{apartment}{gap}{rest}")
  expect name.has_unclear_apartment or name.apartment == apartment
}

test "a dash is part of the number if it has a digit after it, and a space or nothing before" {
  number = each("1", "1B", "101", "2-101", "0")
  dash = each("-", "–", "−")
  rest = each("", " lease", "'s pics 2019")
  expect name_of("{each("Apt ", "Unit No. ", "Apt - ")}{dash}{number}{rest}").apartment
    == "-{number}"
  expect name_of("{dash}{number}").numbers == ["-{number}"]
  expect name_of(
    "Apt{each("@", "@ ", " @ ", "_@", " @@").replace("@", dash)}{number}{rest}"
  ).apartment == number
}

test "a building inside a building is noticed" {
  expect name_of(each("Bldg 2", "Building B leases", "tower-c")).names_building
  expect not name_of(each("Building insurance", "Building 2019 photos")).names_building
}

test "a number in one of the outline's titles is a word" {
  vocabulary = Vocabulary { titles: Set.of([key("Section 8")]) }
  expect vocabulary.read("section_8") == Name { text: "section_8", words: ["section", "8"] }
  expect vocabulary.read("Section -8").words == ["section", "8"]
  expect vocabulary.read("Section 9").numbers == ["9"]
}

test "whatever surrounds an apartment's name, it has one among its numbers" (
  before: Text,
  after: Text,
) {
  name = name_of("{before} 7 Apt 4{after}")
  expect name.apartment is some(number) and name.numbers.has(number)
}
