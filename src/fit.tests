import random
import ./routes
import ./testing/drawn_outlines
import ./testing/fixtures { example, folder_of, pick, standard_paths }

fn fits_with(extra: [Text]) -> Bool {
  fits(example(), folder_of(example(), "Oak", standard_paths + extra))
}

test "loose files, and whatever is in a lowest-level section, don't matter" {
  expect fits_with([])
  expect fits_with(["notes.txt", "Financials/2019.xlsx", "Photos/Insurance/", "Photos/Apt 4/a.jpg"])
}

test "a stray folder or a missing section doesn't fit" {
  expect not fits_with([each("Pics/", "photos/", "Financials/Taxes/", "Units/Apt 4/")])
  missing = each(standard_paths)
  expect not fits(
    example(),
    folder_of(example(), "Oak", standard_paths.filter(path => path != missing)),
  )
}

test "each apartment needs its own sections" {
  expect fits_with(["Units/Unit 4B/Lease/", "Units/Unit 4B/Photos/"])
  expect not fits_with(["Units/Unit 4B/Lease/"])
}

test "the required paths cover each apartment" {
  standard = outline.parse("Taxes\nUnit \{number}\n  Lease")
  expect required_paths(standard, Set.of(["1", "2"])).map(path => routes.path_text(path))
    == ["Taxes", "Unit 1", "Unit 1/Lease", "Unit 2", "Unit 2/Lease"]
}

test "an apartment fits however its number is written" {
  name = each("Unit 4-b", "Unit 4 B", "Unit c", "Unit 2-101", "Unit Garden")
  expect fits_with(["Units/{name}/Lease/", "Units/{name}/Photos/"])
}

test "a building that's made from an outline fits it, until it gains or loses a folder" (
  seed: u64,
) {
  var rng = random.new(seed)
  drawn = drawn_outlines.draw(edit rng)
  standard = outline.parse(drawn.outline)
  expect fits(standard, folder_of(standard, "Oak", drawn.files))

  stray =
    "{pick(edit rng, drawn.parents)}{pick(edit rng, ["Bob", "photos", "Suite 9", "Unit 9 old"])}/"
  expect not fits(standard, folder_of(standard, "Oak", drawn.files + [stray]))

  missing = rng.choice(drawn.sections) else return
  rest = drawn.files.map(path => if path.starts_with(missing) { parent_of(missing) } else { path })
  expect not fits(standard, folder_of(standard, "Oak", rest))
}

fn parent_of(folder: Str) -> Text {
  (parent, some(_)) = folder.trim_suffix("/").cut_last('/') else return ""
  "{parent}/"
}

test "a section that's named by a number isn't taken for an apartment" {
  standard = outline.parse("\{number}\n  Lease\n1099")
  expect fits(standard, folder_of(standard, "Oak", ["101/Lease/", "1099/a.pdf"]))
}
