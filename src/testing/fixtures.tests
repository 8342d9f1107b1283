// Outlines and buildings for the other modules' tests.
import random
import ../outline { Outline }
import ../tree { Folder }

pub const example_outline: [u8] = embed "../../example/outline.txt"

pub fn example() -> Outline {
  outline.parse(example_outline.utf8_lossy()) catch _ { panic("the example is a valid outline") }
}

// The lowest folders of a building that fits the example, and has no apartments.
pub const standard_paths: List<Text> = [
  "Correspondence/",
  "Financials/Budgets/",
  "Financials/Invoices/",
  "Financials/Reports/",
  "Insurance/",
  "Maintenance/Inspections/",
  "Maintenance/Reports/",
  "Maintenance/Work Orders/",
  "Photos/",
  "Units/",
]

// Makes a folder from the paths inside it. One that ends with a slash is a folder's. A hidden
// folder counts as a file, as it does when the disk is read.
pub fn folder_of(standard: Outline, name: Str, paths: [Text]) -> Folder {
  var folder = Folder { name: standard.vocabulary.read(name) }
  var below = Map<Text, List<Text>>()
  for path in paths.sorted() {
    (first, rest) = path.cut('/')
    if rest is some(inner) and not first.starts_with(".") {
      below.get_or_insert(first, []).push(inner)
    } else if not first.is_empty() {
      folder.add_file(first)
    }
  }

  for inner_name, inner in below { folder.add_folder(folder_of(standard, inner_name, inner)) }
  folder
}

// Two sections are called Reports, so a folder of that name is a tie. Apartments are at the top.
pub const reports_outline = """
  Financials = finances
    Invoices = bills [documents]
    Reports
  Maintenance = repairs
    Reports
  Photos = pics [pictures]
  Unit \{number}
    Lease [documents]
  """

// The apartments are in Units, and each has Photos, as the building does.
pub const units_outline = """
  Insurance = policies [documents]
  Photos = pics [pictures]
  Units = apartments
    Unit \{number} = apt
      Lease [documents]
      Photos = pics [pictures]
  """

// Reports is a tie, and the apartments are in Units.
pub const reports_and_units_outline = """
  Financials = finances
    Invoices = bills [documents]
    Reports
  Maintenance = repairs
    Reports
  Photos = pics [pictures]
  Units = apartments
    Unit \{number} = apt
      Lease [documents]
  """

// These files of a building, and others that give it every section of `reports_and_units_outline`.
pub fn with_every_section(building: Str, paths: [Text]) -> List<Text> {
  in_sections: List<Text> = [
    "Financials/Invoices/z.pdf", "Financials/Reports/z.pdf", "Maintenance/Reports/z.pdf",
    "Photos/z.jpg", "Units/list.txt",
  ]

  (in_sections + paths).map(path => "{building}/{path}")
}

// It fits `reports_outline`.
pub const fitting_building: List<Text> = [
  "Elm/Financials/Invoices/a.pdf",
  "Elm/Financials/Reports/b.pdf",
  "Elm/Maintenance/Reports/c.pdf",
  "Elm/Photos/Bills/d.pdf",
  "Elm/Unit 1/Lease/e.pdf",
  "Elm/.git/config",
  "Elm/loose.txt",
]

// With `reports_outline`, it has a split, a merge, an apartment and a tie.
pub const untidy_building: List<Text> = [
  "Oak/Finances/Bills/a.pdf",
  "Oak/Finances/b.txt",
  "Oak/Leases/apt #4/c.pdf",
  "Oak/Photos/d.jpg",
  "Oak/Pics/d.jpg",
  "Oak/Reports/e.pdf",
]

pub fn pick<T: Copy>(edit rng: random.Rng, choices: [T]) -> T {
  rng.choice(choices) else panic("there's something to pick")
}
