fn path_of(text: Str) -> List<Name> { text.split('/').map(part => names.Vocabulary {}.read(part)) }

fn destination(from: Str, section: Str, keeps_name: Bool = false) -> Text? {
  Route.between(path_of(from), path_of(section), keeps_name).map(route => path_text(route.to))
}

test "a folder becomes the section, or goes inside it" {
  expect destination("Pics", "Photos") == "Photos"
  expect destination("Misc/Roof pics", "Photos", keeps_name: true) == "Photos/Roof pics"
  expect destination("Leases/apt 4b", "Units/Unit 4B/Lease") == "Units/Unit 4B/Lease"
}

test "a number that the section lacks stays in the path" {
  expect destination("2019/Bills", "Financials/Invoices") == "Financials/Invoices/2019"
  expect destination("Finances 2019/Repairs", "Maintenance") == "Maintenance/2019"
  expect destination("Apt 4/Insurance", "Insurance") == "Insurance/Apt 4"
  expect destination("Apt 4/Pics 2020", "Unit 4/Photos") == "Unit 4/Photos/Pics 2020"
}

test "no route leads to another apartment" {
  from = each("Apt 5", "Apt 04", "Apt 4B", "Lease", "Apt 5/4 lease", "Apt 4/Apt 5 lease")
  expect destination(from, "Unit 4/Lease") is none
}
