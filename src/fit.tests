import ./fixtures { example, folder_of, standard_paths }
import ./routes

fn fits_with(extra: [Text]) -> Bool {
  fits(example(), folder_of(example(), "Oak", standard_paths + extra))
}

test "loose files, and whatever is in a lowest-level section, don't matter" {
  expect fits_with([])
  expect fits_with(["notes.txt", "Financials/2019.xlsx", "Photos/Insurance/", "Photos/Apt 4/a.jpg"])
}

test "a stray folder or a missing section doesn't fit" {
  expect not fits_with([each("Pics/", "photos/", "Financials/Taxes/", "Units/Apt 4/")])
  missing = each(standard_paths)
  expect not fits(
    example(),
    folder_of(example(), "Oak", standard_paths.filter(path => path != missing)),
  )
}

test "each apartment needs its own sections" {
  expect fits_with(["Units/Unit 4B/Lease/", "Units/Unit 4B/Photos/"])
  expect not fits_with(["Units/Unit 4B/Lease/"])
}

test "the required paths cover each apartment" {
  standard = outline.parse("Taxes\nUnit \{number}\n  Lease")
  expect required_paths(standard, Set.of(["1", "2"])).map(path => routes.path_text(path))
    == ["Taxes", "Unit 1", "Unit 1/Lease", "Unit 2", "Unit 2/Lease"]
}

test "an apartment fits however its number is written" {
  name = each("Unit 4-b", "Unit 4 B", "Unit c", "Unit 2-101", "Unit Garden")
  expect fits_with(["Units/{name}/Lease/", "Units/{name}/Photos/"])
}
