// Draws an outline together with a building that's made to fit it, so `fit.fits` has no say in
// that.
import random
import ./fixtures { pick }

const section_names: List<Text> = [
  "Financials", "Invoices", "Reports", "Photos", "Lease", "Work Orders", "Units", "Misc", "HVAC",
  "Section 8", "1099", "2024", "01 Legal", "Building ID", "Café", "R & M", "B",
]

const apartment_sections: List<Text> = [
  "Unit \{number}",
  "Apt. #\{number}",
  "\{number}",
  "Wohnung \{number}",
  "Apt \{number} files",
]

const apartment_numbers: List<Text> = [
  "1", "2", "04", "4B", "4-b", "101", "2-101", "B12", "PH2", "2001", "4.5", "C",
]

// Each of these would be moved or asked about, if its building didn't fit.
const clutter: List<Text> = [
  "Apt 77/a.pdf",
  "Apt 77 photos/a.jpg",
  "Unit 78 lease/a.pdf",
  "Invoces/a.pdf",
  "Reports/a.xls",
  "Misc/Photos/a.jpg",
  "Apt 4 & 5/a.pdf",
  "Tower B/a.pdf",
]

pub data FittingBuilding {
  outline: Text = "",
  files: List<Text> = [],
  sections: List<Text> = [],   // the folders that it can't do without
  parents: List<Text> = [""],  // the folders that can hold no others than they do
}

pub fn draw(edit rng: random.Rng) -> FittingBuilding {
  var drawn = FittingBuilding {}
  drawn.add_sections(edit rng, [""], 0)
  drawn
}

// Adds the subsections of one section, which has these folders. A folder's path ends with a slash.
fn FittingBuilding.add_sections(edit self, edit rng: random.Rng, folders: [Text], depth: Size) {
  var names = rng.sample(section_names, rng.between(1, 3))
  if not @outline.contains("\{number}") and rng.chance(0.4) {
    names.insert(0, pick(edit rng, apartment_sections))
  }

  for name in names {
    @outline.add("{"  ".repeat(depth)}{name}\n")
    is_apartment = name.contains("\{number}")
    numbers = rng.sample(apartment_numbers, if is_apartment { rng.below(4) } else { 1 })
    paths = folders.flat_map(
      folder => numbers.map(number => "{folder}{name.replace("\{number}", number)}/")
    )
    if not is_apartment { @sections.extend(paths) }

    for path in paths {
      @files.push("{path}{pick(edit rng, ["notes.txt", "Pics", ".old/Photos/a.jpg"])}")
    }

    if depth < 2 and rng.chance(0.5) {
      @parents.extend(paths)
      @add_sections(edit rng, paths, depth + 1)
    } else {
      for path in paths { @files.push("{path}{pick(edit rng, clutter)}") }
    }
  }
}
