// Draws untidy buildings for example/outline.txt, and replies to the questions about them.
import random
import ./fixtures { pick }
import ./machine { whereabouts }

// Names that managers might use. `number` is what a person would read in each.
pub table Label   | text: Str       | number: Str {
  financials      | "Financials"    | ""
  finances        | "Finaces"       | ""
  maintenance     | "Maintenance"   | ""
  repairs         | "Repairs"       | ""
  reports         | "Reports"       | ""
  bills           | "Bills"         | ""
  photos          | "Photos"        | ""
  pics            | "pics"          | ""
  roof_photos     | "Roof photos"   | ""
  insurance       | "Insurance"     | ""
  lease           | "Lease"         | ""
  units           | "Units"         | ""
  apts            | "Apts"          | ""
  misc            | "Misc"          | ""
  bob             | "Bob"           | ""
  year            | "2019"          | "2019"
  yearly_finances | "Finances 2019" | "2019"
  unit_4          | "Unit 4"        | "4"
  apt_4           | "apt #4"        | "4"
  unit_5          | "Unit 5"        | "5"
  apt_5_lease     | "Apt 5 lease"   | "5"
  bare_101        | "101"           | "101"
  photos_101      | "101 photos"    | "101"
  unit_4b         | "Unit 4B"       | "4B"
  unit_4_b        | "Unit 4-b"      | "4B"
  unit_101        | "Unit 101"      | "101"
  first_in_list   | "01 Insurance"  | ""
  second_in_list  | "02 Repairs"    | ""
  third_in_list   | "03 Pics"       | ""
  unit_2019       | "Unit 2019"     | "2019"
  apt_4_tenant    | "apt #4 (Lee)"  | "4"
  tenant_101      | "101 Kim"       | "101"
}

pub table Extension | text: Str {
  pdf               | "pdf"
  jpg               | "jpg"
  xls               | "xls"
}

pub data Drawn {
  is_in_oak: Bool,
  outer: Label,
  middle: Label?,
  inner: Label?,
  innermost: Label?,
  extension: Extension,
}

pub fn Drawn.path(self) -> Text {
  labels = [some(@outer), @middle, @inner, @innermost].filter_map(label => label?.text)
  "{if @is_in_oak { "Oak" } else { "Elm" }}/{labels.join("/")}/file.{@extension.text}"
}

pub type Drawing = List<Drawn> where it.size <= 12

const related_pairs: List<List<Label>> = [
  [:photos, :pics],
  [:financials, :finances],
  [:maintenance, :repairs],
  [:units, :apts],
  [:first_in_list, :second_in_list],
]

// Each building uses just a few names, so that its moves often run into each other.
pub fn crowded_buildings(edit rng: random.Rng) -> List<Text> {
  var paths = List<Text>()
  for building in ["Ash", "Elm", "Oak"] {
    pair = pick(edit rng, related_pairs)
    labels = rng.sample(Label.all, 3) + pair + [:misc, :bills]
    for index in 0..12 {
      var path = "{building}/{pick(edit rng, if index < 8 { pair } else { labels }).text}"
      for _ in 0..rng.below(4) { path.add("/{pick(edit rng, labels).text}") }
      paths.push("{path}/file{index}.{pick(edit rng, Extension.all).text}")
    }
  }

  paths
}

pub table Typed | text: Str {
  first         | "1"
  second        | "2"
  ninth         | "9"
  inside_first  | "in 1"
  inside_third  | "in 3"
  keep          | "k"
  open          | "o"
  skip          | ""
}

pub fn drawn_replies(edit rng: random.Rng, count: Size) -> Text {
  List.filled_by(count, _ => "{pick(edit rng, Typed.all).text}\n").join("")
}

fn numbers_in(path: Str) -> Set<Text> {
  labels = Label.all.filter(label => label.number != "" and path.contains("/{label.text}/"))
  Set.of(labels.map(label => Text(label.number)))
}

pub fn expect_every_file_is_home(paths: [Text]) {
  found = whereabouts()
  expect Set.of(found.keys()) == Set.of(paths)
  for was, now in found {
    expect now.cut('/').0 == was.cut('/').0
    expect numbers_in(now) == numbers_in(was)
  }
}
