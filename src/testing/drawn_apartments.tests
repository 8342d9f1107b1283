// Draws buildings from their apartments, so it's known whose each file is without reading a name.
import random
import ./fixtures { pick }

pub data OwnedFile {
  path: Text,
  owners: List<Text>,
  is_plain: Bool = false,  // nobody could doubt whose it is, so it has to reach that apartment
}

// The apartments in each group are easily taken for one another.
const lookalikes: List<List<Text>> = [
  ["1", "2", "12", "1-2"],
  ["3", "3 Front", "3 Rear", "3 NE"],
  ["4", "04", "4A", "4S", "4.5"],
  ["101", "101A", "101B", "A101"],
  ["1-12", "11-2", "112"],
  ["-1", "1", "-1A", "1A", "-1-2", "-101", "101"],
  ["1801", "1812", "1901", "2001", "2002", "2001A"],
  ["A", "B", "N", "Ñ", "Garden", "PH"],
]

// In each of these, % stands for an apartment.
const plain_habits: List<Text> = [
  "Apt %/Lease", "Units/Unit %/Pics", "Leases/apt #%", "Apartments/Suite %", "2019/Apt %/Photos",
]

const other_habits: List<Text> = [
  "Apt % lease",
  "Apt %'s lease",
  "Apt % pics 2019",
  "2020 Unit % lease",
  "Units/%/Photos",
  "Leases/%",
  "% lease",
  "% photos",
  "%/Lease",
  "Pics/Apt %",
  "Misc/Apt %/Insurance",
  "Apt % (Smith)/Lease",
  "Apt %-O'Brien/Lease",
  "Units/% Lee/Pics",
  "Units/% J Lee/Pics",
]

const joiners: List<Text> = [" & ", " and ", "+", " & Apt ", " or "]

// A letter may be set off from the digits, as in 4-A or A 101.
fn respelled(edit rng: random.Rng, apartment: Str) -> Text {
  gap = pick(edit rng, ["", "-", " "])
  var written = "", previous = ' '
  for c in apartment.chars {
    if (previous.is_digit() and c is 'A'..='Z') or (previous is 'A'..='Z' and c.is_digit()) {
      written.add(gap)
    }

    written.push_char(c)
    previous = c
  }

  written
}

pub fn building(edit rng: random.Rng, name: Str) -> List<OwnedFile> {
  apartments = Set.of(pick(edit rng, lookalikes) + pick(edit rng, lookalikes)).keys()
  var files = List<OwnedFile>()
  has_list = rng.chance(0.4)
  if has_list {
    zero = pick(edit rng, ["", "0"])
    tenant = pick(edit rng, apartments)
    files.push(OwnedFile { path: "{zero}1 {pick(edit rng, ["Insurance", "Pics"])}", owners: [] })
    files.push(OwnedFile { path: "{zero}2 Leases/Apt {tenant}", owners: [tenant] })
    files.push(OwnedFile { path: "{zero}3 Repairs", owners: [] })
  }

  for apartment in apartments {
    owners: List<Text> = [apartment]

    // After "3 Repairs", nobody could tell whose "4 photos" is, unless a folder names apartment 4.
    if has_list or rng.chance(0.5) {
      // A dash is only a sign after a space.
      path = pick(edit rng, plain_habits).replace("%", apartment).replace("#-", "# -")
      files.push(OwnedFile { path, owners, is_plain: not apartment.has(' ') })
    }

    written = respelled(edit rng, apartment)
    files.push(OwnedFile { path: pick(edit rng, other_habits).replace("%", written), owners })
  }

  for _ in 0..3 {
    owners = rng.sample(apartments, 2)
    files.push(OwnedFile { path: "Apt {owners.join(pick(edit rng, joiners))}/Lease", owners })
  }

  for index, edit file in files {
    extension = if file.path.contains("ease") { "pdf" } else { "jpg" }
    file.path = "{name}/{file.path}/file{index}.{extension}"
  }

  files
}

// A floor or a date can be an apartment's number too.
const groupings: List<Text> = [
  "1", "2", "12", "A", "2019/1", "2019/12", "2020/03", "12-2019", "1.12.2019", "20191201",
  "Q1", "q4", "2020/Q2", "FY19", "fy2020",
]

// The apartments are filed by floor or by date. Under a date, only the files may say whose they
// are.
pub fn grouped_building(edit rng: random.Rng, name: Str) -> List<OwnedFile> {
  var files = List<OwnedFile>()
  for index, grouping in rng.sample(groupings, 4) {
    owner = pick(edit rng, ["101", "1203", "4B", "B12", "2-101"])
    var habits: List<Text> = ["/%", "/Apt %", "/% Smith", "/Smith %", "/% lease", "/2021/%"]
    if grouping is not "1" | "2" | "12" | "A" { habits.extend(["", "", ""]) }
    inner = pick(edit rng, habits).replace("%", owner)
    path = "{name}/{pick(edit rng, ["Leases", "Units", "Apts"])}/{grouping}{inner}/file{index}.pdf"
    files.push(OwnedFile { path, owners: [owner] })
  }

  files
}

const places: List<(Text, Text)> = [
  ("Front", "Rear"),
  ("North Building", "South Building"),
  ("Old Wing", "New Wing"),
  ("First floor", "Second floor"),
  ("B side", "C side"),
]

// In each of these, @ stands for a place and % for a number.
const place_habits: List<Text> = [
  "@/Apt %", "@/Apt % lease", "@/Leases/%", "@ leases/Apt %", "@ units/%", "Units/@/Apt %",
  "Leases/@/Apt %", "Misc/@/Apt %/Pics",
]

// Two apartments have one number, and only a folder above each tells them apart.
pub fn namesakes(edit rng: random.Rng, name: Str) -> List<OwnedFile> {
  (first, second) = pick(edit rng, places)
  number = pick(edit rng, ["1", "12", "A"])
  [first, second].map(place => {
    path = pick(edit rng, place_habits).replace("@", place).replace("%", number)
    OwnedFile { path: "{name}/{path}/file.pdf", owners: ["{place} {number}"] }
  })
}

// No list of words has it, and no section's name is near it.
fn made_up_word(edit rng: random.Rng, initial: Str) -> Text {
  letters = List.filled_by(rng.between(1, 6), _ => pick(edit rng, ["j", "q", "x", "y", "z"]))
  "{initial}{letters.join("")}"
}

// Two apartments have one number, and only what passes for a tenant's name tells the first apart.
pub fn namesakes_like_tenants(edit rng: random.Rng, name: Str) -> List<OwnedFile> {
  (own, other) = (made_up_word(edit rng, "Z"), made_up_word(edit rng, "Q"))
  habit =
    pick(edit rng, ["Apt 120", "Units/120", "Misc/Unit 120", "Leases/Apt 120", "Pics/Apt 120"])
  ending = pick(edit rng, [" @", " (@)", " - @", " (@ House)", "-O'@y"]).replace("@", own)
  neighbor = pick(edit rng, ["120", "120 {other}"])
  neighbors_habit = pick(edit rng, plain_habits + ["Apt % lease", "% photos"])
  [
    OwnedFile { path: "{name}/{habit}{ending}/Lease/a.pdf", owners: ["120 {own}"] },
    OwnedFile { path: "{name}/{neighbors_habit.replace("%", neighbor)}/b.pdf", owners: [neighbor] },
  ]
}

fn unit_in(path: Str) -> Text? { (try path.cut_text("/Units/Unit ").1).cut('/').0 }

fn squeezed(text: Str) -> Text { text.replace(" ", "").replace("-", "") }

// `whereabouts` says where each file is now, by the path that it started with.
pub fn expect_none_is_in_another_unit(files: [OwnedFile], whereabouts: Map<Text, Text>) {
  strays =
    files.filter(file => unit_in(whereabouts[file.path]) is some(unit) and file.owners != [unit])
  expect strays.map(file => "{file.path} is at {whereabouts[file.path]}") == []
}

// This asks more, and holds if nobody has sent any folder anywhere.
pub fn expect_apartments_are_apart(files: [OwnedFile], whereabouts: Map<Text, Text>) {
  expect_none_is_in_another_unit(files, whereabouts)
  for file in files {
    now = whereabouts[file.path]
    if file.is_plain { expect unit_in(now) == file.owners[0] }
    expect file.owners.all(owner => squeezed(now.cut_last('/').0).contains(squeezed(owner)))

    neighbors =
      files.filter(other => whereabouts[other.path].cut_last('/').0 == now.cut_last('/').0)
    strangers = neighbors.filter(other => other.owners != file.owners)
    expect strangers.map(other => "{other.path} is beside {file.path}") == []
  }
}
