import ./testing/fixtures { example, folder_of }

// What's left of the name of a folder in `parent`, if it has a tenant's.
fn left_of(
  text: Str,
  inside: Str = "Lease/",
  parent: Str = "Units",
  is_in_section: Bool = true,
) -> Text? {
  standard = example()
  folder = folder_of(standard, text, [inside])
  at = Location { path: [folder.name], parent: standard.section_at(parent) else outline.top }
  (try look_past(standard, folder, at, is_in_section)).without_tenant().text
}

test "a tenant's name follows the number, in round brackets, after a dash or bare" {
  apartment = each("Apt 101", "unit #4-b", "Apt -1", "Apt 2019", "103", "2-101")
  tenant = each("Lee", "Ann Jones", "Núñez", "O'Brien & Diaz-Lopez", "Li", "vacant")
  ending = each(" (%)", "(%)", " - %", "-%", " – %", " %").replace("%", tenant)
  is_unclear = ending == "-Li" and not apartment[0].is_digit()
  expect left_of("{apartment}{ending}") == if is_unclear { none } else { some(Text(apartment)) }
}

test "an apartment's letter is told from the first of a name, or else it's left unclear" {
  expect left_of("Apt C{each(" (O'Brien)", " - O'Brien", " O'Brien", "-Lee")}") == "Apt C"
  expect left_of("Apt 4-B Smith") == "Apt 4-B"
  expect left_of(each("Apt C-O'Brien", "Apt 4-BSmith", "Apt 4-J. Smith", "Apt 4-L's keys")) is none
}

test "a word before the number, after a comma or in square brackets isn't a tenant's name" {
  text =
    each("Apt 4", "Smith Apt 4", "Apt 4 [Smith]", "Apt 4, Smith", "Apt 4 (Smith) keys", "Apt 4 ()")
  expect left_of(text) is none
}

test "a tenant's name has no digit, and nothing else that may be another apartment's" {
  ending = each("(Smith 2019)", "(Smith 101)", "& 102 Smith", "(J. Smith)", "B Smith", "A Smith")
  expect left_of("{each("Apt 101", "101")} {ending}") is none
  expect left_of(each("Apt 4 and Garden", "Apt 4 (Smith & PH)", "Apt 4 (Tower East)")) is none
}

test "a tenant's name has no word of any section or synonym" {
  word = each("Leese", "pics", "Insurance", "Bill", "maint", "rental", "workorders", "apt", "unit")
  expect left_of("Apt 4 ({each("", "Smith ")}{word})") is none
}

test "a tenant's folder directly holds one of an apartment's sections" {
  expect left_of("Apt 4 Smith", each("Pics/", "Leese/", "Rental agreements/")) == "Apt 4"
  expect left_of("Apt 4 Smith", each("Lease", "Misc/Lease/", "Insurance/", "Apt 4/")) is none
}

test "a tenant's bare number has three digits, isn't a date, and is directly among the apartments" {
  number = each("2", "12B", "-12", "2019", "05-2019", "FY2019", "20190501", "Form 1099")
  expect left_of("{number} Smith") is none
  expect left_of("103 Smith", parent: each("", "Units/Unit \{number}/Lease")) is none
  expect left_of("103 Smith", is_in_section: false) is none
  expect left_of("Apt 3 Smith", parent: "", is_in_section: false) == "Apt 3"
}
