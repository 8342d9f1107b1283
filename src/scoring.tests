import ./routes { path_text }
import ./testing/fixtures { example, folder_of }

// Says what would happen to a folder with these files, inside the section whose path is `parent`.
fn verdict(name: Str, files: [Text] = [], parent: Str = "") -> Text {
  standard = example()
  folder = folder_of(standard, name, files)
  id = standard.sections.find_where(section => section.path == parent) else panic("no such section")
  above = standard.path_to(id, none) else panic("the section needs an apartment")
  ranked = rank(standard, folder, Location { path: above + [folder.name], parent: id })
  if clear_winner(ranked) is some(at) { return path_text(ranked[at].placement.route?.to else []) }
  if is_tie(ranked) { "tie" } else { "unsure" }
}

test "misspellings and synonyms match" {
  expect verdict("Maintanence") == "Maintenance"
  expect verdict("INSURNCE docs") == "Insurance"
  expect verdict("bills") == "Financials/Invoices"
  expect verdict("WorkOrders") == "Maintenance/Work Orders"
  expect verdict("Repairs & Maintenance") == "Maintenance"
  expect verdict("Bob") == "unsure"
}

test "a misplaced folder matches, unless its files disagree too" {
  expect verdict("Inspections", parent: "Financials") == "Maintenance/Inspections"
  expect verdict("Inspections", ["a.xlsx"], parent: "Financials") == "unsure"
}

test "a name that two sections share is settled by its parent, or else is a tie" {
  expect verdict("Reports") == "tie"
  expect verdict("Reprots", parent: "Maintenance") == "Maintenance/Reports"
  expect verdict("Financial reports") == "Financials/Reports"
}

test "the files inside can confirm part of a name, which is then kept" {
  expect verdict("Roof photos") == "unsure"
  expect verdict("Roof photos", ["a.jpg", "more/b.jpg", "c.pdf"]) == "Photos/Roof photos"
}

test "the files inside are never enough alone" {
  expect verdict("Camera", ["a.jpg"]) == "unsure"
  expect verdict("Fotos", ["a.jpg"]) == "unsure"
}

test "a section with subsections doesn't swallow a name that says more" {
  expect verdict("Old finances", ["Budgets/", "Bills/"]) == "unsure"
  expect verdict("Finances 7") == "unsure"
}

test "a year stays in the path" {
  expect verdict("2019 Invoices") == "Financials/Invoices/2019 Invoices"
}
