import random
import ./answer_file
import ./answers { Answer }
import ./testing/fixtures { example, folder_of, pick, standard_paths }

const unit = "Units/Unit \{number}"

fn plan_for(paths: [Text], saved: [Answer] = []) -> Plan {
  standard = example()
  hints = saved.map(answer => Hint.from_saved(answer, standard))
  plan_building(standard, folder_of(standard, "Oak", paths), hints)
}

// The moves and then the questions, a line for each.
fn outcome(paths: [Text], hints: [Answer] = []) -> List<Text> {
  planned = plan_for(paths, hints)
  moves = planned.moves.map(move => {
    but = if move.except.is_empty() { "" } else { " but {move.except.join(", ")}" }
    "{path_text(move.route.from)} -> {path_text(move.route.to)}{but}"
  })

  moves + planned.questions.map(question => "{path_text(question.at.path)}?")
}

fn is_held_as_unclear(paths: [Text], hints: [Answer] = []) -> Bool {
  planned = plan_for(paths, hints)
  planned.moves.is_empty()
    and planned.questions is [question]
    and question.obstacle == :unclear_apartment
}

// Answers the only question about a building with this one path.
fn answer_about(path: Str, choice: answers.Choice) -> Answer {
  [question] = plan_for([path]).questions else panic("expected one question")
  Answer { situation: answers.situation_of(example(), question.folder, question.at), choice }
}

// Answers the question about this folder of Oak, when Oak has these paths and these answers.
fn own_answer(folder: Str, choice: answers.Choice, paths: [Text], hints: [Answer] = []) -> Answer {
  questions = plan_for(paths, hints).questions
  question = questions.first_where(each => path_text(each.at.path) == folder)
    else panic("expected a question about {folder}")
  Answer(example(), "Oak", question.folder, question.at, choice)
}

// ---- Sections, and folders with no subject

test "subfolders that are already right go with their parent" {
  expect outcome(["Repairs/Work Orders/Leak/Photos/a.jpg", "Repairs/b.pdf"])
    == ["Repairs -> Maintenance"]
}

test "misspelled and misplaced subfolders get their own moves" {
  expect outcome(["Repairs/Tickets/", "Repairs/Bills/a.pdf"]) == [
    "Repairs -> Maintenance but Bills, Tickets",
    "Repairs/Bills -> Financials/Invoices",
    "Repairs/Tickets -> Maintenance/Work Orders",
  ]
}

test "a tie stays put, even when its parent is renamed" {
  expect outcome(["Reports/a.pdf"]) == ["Reports?"]
  expect outcome(["Repairs/Misc reports and bills/", "Repairs/a.pdf"])
    == ["Repairs -> Maintenance but Misc reports and bills", "Repairs/Misc reports and bills?"]
}

test "only the sections that no folder fills are created" {
  creations =
    plan_for(["Pics/", "Bills/", "Repairs/Reports/", "Insurance/", "Apts/", "Letters/"]).creations
  expect creations.map(path => path_text(path)) == [
    "Financials/Budgets",
    "Financials/Reports",
    "Maintenance/Inspections",
    "Maintenance/Work Orders",
  ]
}

test "a section is created even if the only folder for it turns out to hold nothing" {
  creations = plan_for(["Finances 2019/Reports/Bills/a.pdf"]).creations
  expect creations.any(path => path_text(path) == "Financials/Reports")
}

test "a parent that only holds a waiting folder isn't moved again" {
  expect plan_for(standard_paths + ["Repairs/Bob/"]).changes_nothing()
}

test "a parent that only its contents identify isn't split around a question" {
  standard = outline.parse("Repairs = work\n  Tickets\n  Permits\nJobs = work")
  paths: List<Text> = ["Work/Tickets/", "Work/Permits/"]
  expect plan_building(standard, folder_of(standard, "Oak", paths)).moves.size == 1
  expect plan_building(standard, folder_of(standard, "Oak", paths + ["Work/Bob/"])).moves.is_empty()
}

test "folders come out of a year or a Misc, but not out of an unknown folder" {
  expect outcome(["2019/Bills/", "Misc/Pics/", "Misc/Reports/", "Smith/Pics/"])
    == ["Misc/Pics -> Photos", "2019/Bills -> Financials/Invoices/2019", "Misc/Reports?", "Smith?"]
  expect outcome(["2019/January/", "2019/February/"]) == ["2019?"]
}

test "a parent's year goes along without its subject, so the next run doesn't move it back" {
  expect outcome(["Finances 2019/Maintenance/a.xls"])
    == ["Finances 2019/Maintenance -> Maintenance/2019"]
}

test "a repeated year is still one year" {
  expect outcome(["Finances 2019 - 2019/Maintenance/a.xls"])
    == ["Finances 2019 - 2019/Maintenance -> Maintenance/2019"]
}

// ---- Digging out of lowest-level sections

test "a section that's buried in another comes out, if the building lacks it" {
  expect outcome(["Insurance/Pics/a.jpg"]) == ["Insurance/Pics -> Photos"]
  expect outcome(["Insurance/Pics/a.jpg", "Pictures/"]) == ["Pictures -> Photos"]
  expect outcome(["Photos/Apt 4/a.jpg"]) == ["Photos/Apt 4 -> Units/Unit 4/Photos"]
  expect outcome(["Units/Unit 4/Lease/Pics/"]) == ["Units/Unit 4/Lease/Pics -> Units/Unit 4/Photos"]
}

test "a lowest-level section keeps, unasked, all that isn't plainly a missing section" {
  inside =
    each("Maintenance/a.jpg", "Reports/", "Bob/", "Roof/Insurance/", "Apt 4 & 5/", "Repairs/Bob/")
  expect outcome(["Photos/{inside}"]).is_empty()
}

test "a building that fits keeps even what would come out of one that doesn't" {
  expect plan_for(standard_paths + ["Photos/Apt 4/a.jpg"]).changes_nothing()
}

test "a section isn't dug out if its parent's name would have to go along into it" {
  expect outcome(["01 Insurance/Finances/a.pdf", "01 Insurance/Finances/b.xls"])
    == ["01 Insurance -> Insurance/01 Insurance"]
}

test "an apartment that was buried explains other folders too" {
  expect outcome(["101 pics/", "Insurance/Apts/101/"]).has("101 pics -> Units/Unit 101/Photos")
}

// ---- Numbered lists

test "the numbers of a numbered list are dropped" {
  expect outcome(["01 Insurance/", "02_Repairs/Reports/", "03 Bob/"])
    == ["01 Insurance -> Insurance", "02_Repairs -> Maintenance", "03 Bob?"]
}

test "numbers that may be apartments' aren't taken for a list" {
  expect outcome(["1 Lease/", "2 Leases/", "3 Photos/"]) == ["1 Lease?", "2 Leases?", "3 Photos?"]
  expect outcome(["4 Lease/", "7 Photos/"]) == ["4 Lease?", "7 Photos?"]
  expect outcome(["Units/1 Lease/", "Units/2 Photos/"]) == ["Units/1 Lease?", "Units/2 Photos?"]
}

test "a numbered list needs a folder that can't be one apartment's" {
  expect outcome(["1 Lease/", "2 Photos/"]) == ["1 Lease?", "2 Photos?"]
  expect outcome(["1 Photos/", "2 Pics/"]) == ["1 Photos?", "2 Pics?"]
  expect outcome(["Apt 5/1 Lease/", "Apt 5/2 Pics/"]).has("Apt 5/2 Pics -> Units/Unit 5/Photos")
  expect outcome(["1 Leases/Apt 7/", "2 Photos/"])
    == ["2 Photos -> Photos", "1 Leases/Apt 7 -> Units/Unit 7/Lease"]
}

test "an apartment's folder beside a list keeps its number" {
  list: List<Text> = ["1 Insurance/", "2 Repairs/"]
  expect outcome(list + ["3 Photos/"]).has("3 Photos -> Photos")
  expect outcome(list + ["3 Photos/", "Apt 3/"]).has("3 Photos?")
  expect outcome(list + ["14 Photos/"]).has("14 Photos?")
}

test "two numbered folders are never merged into one section" {
  expect outcome(["1 Bills/", "2 Receipts/"])
    == ["1 Bills -> Financials/Invoices/1 Bills", "2 Receipts -> Financials/Invoices/2 Receipts"]
}

// ---- Apartments

test "each apartment gets its standard folder, however it was filed" {
  expect outcome(["apt 4b/Lease/a.pdf"]) == ["apt 4b -> Units/Unit 4B"]
  expect outcome(["Apts/Unit 1/Pics/"]) == [
    "Apts -> Units but Unit 1",
    "Apts/Unit 1 -> Units/Unit 1 but Pics",
    "Apts/Unit 1/Pics -> Units/Unit 1/Photos",
  ]
  expect outcome(["Apt 4 pics/"]) == ["Apt 4 pics -> Units/Unit 4/Photos"]
}

test "a folder of all the leases is shared out among the apartments" {
  expect outcome(["Leases/Apt 1/a.pdf", "Leases/2019/Apt 2/b.pdf", "Leases/blank.pdf"])
    == ["Leases/Apt 1 -> Units/Unit 1/Lease", "Leases/2019/Apt 2 -> Units/Unit 2/Lease/2019"]
  expect outcome(["Leases/blank.pdf"]) == ["Leases?"]
}

test "a folder of leases whose name says more is offered to the apartments, but not moved" {
  [question] = plan_for(["Old leases/101/a.pdf"]).questions else panic("expected one question")
  expect question.matches[0].placement.destination(example()) == "Units/Unit \{number}/Lease"
}

test "each apartment's missing sections are created" {
  expect plan_for(standard_paths + ["Apt 1 lease/"]).creations.map(path => path_text(path))
    == ["Units/Unit 1/Photos"]
}

test "an apartment's folder keeps the building's spelling of its number" {
  paths = standard_paths + ["Units/Unit 4-b/Photos/", "Apt 4B lease/"]
  expect outcome(paths) == ["Apt 4B lease -> Units/Unit 4-b/Lease"]
  expect plan_for(paths).creations.is_empty()
}

test "an outline with no apartments keeps their folders apart" {
  standard = outline.parse("Leases")
  moves =
    plan_building(standard, folder_of(standard, "Oak", ["Apt 1 lease/", "Apt 2 lease/"])).moves
  expect moves.map(move => path_text(move.route.to)) == ["Leases/Apt 1 lease", "Leases/Apt 2 lease"]
}

test "an outline may name its apartments by their numbers alone" {
  standard = outline.parse("Units\n  \{number}\n    Lease")
  moves =
    plan_building(standard, folder_of(standard, "Oak", ["Units/2001/Leases/", "Apt 4/"])).moves
  expect moves.map(move => path_text(move.route.to)) == ["Units/4", "Units/2001/Lease"]
}

test "a folder is asked about if it's in doubt whether it belongs to an apartment" {
  doubtful = each("Apt 4 rear", "AC unit 2 photos", "Units/Unit 4/Insurance", "Financials/Apt 4")
  expect outcome(["{doubtful}/a.jpg"]) == ["{doubtful}?"]
}

test "a folder that might cross to another apartment or building is held" {
  held = each("Units/Unit 4/Apt 5 lease", "Apt 4 & 5", "Building B")
  planned = plan_for(["{held}/Lease/a.pdf", "{held}/Apt 1/"])
  expect planned.moves.is_empty()
  expect planned.questions is [question] and question.obstacle is not none
}

test "a letter that runs into the subject is still the apartment's" {
  expect outcome(["Apt4LLease/a.pdf"]) == ["Apt4LLease -> Units/Unit 4L/Lease"]
  expect outcome(["AptPPhotos/a.jpg"]) == ["AptPPhotos -> Units/Unit P/Photos"]
  expect outcome(["Apt4PHotos/a.jpg"]) == ["Apt4PHotos?"]
  expect outcome(["Apt 4 PHotos/a.jpg"]) == ["Apt 4 PHotos -> Units/Unit 4/Photos"]
}

test "a year that runs into an apartment's number doesn't make another apartment" {
  name =
    each("Apt 4'19 lease", "Apt 4B’19 lease", "Apt 6-2019 lease", "Apt 7.2019", "Apt 2001-2002")
  expect outcome(["{name}/a.pdf"]) == ["{name}?"]
}

test "however the two parts of an apartment's name are joined, it's filed under both or waits" {
  set_time_limit(120s)
  first = each("2", "12", "101", "4B", "C")
  second = each(first, "1", "LL", "PH", "ÉT")
  gap = each("-", "–", "_", " ", " - ", ".", " #", ", ")
  habit = each("Apt %/Lease", "Units/%/Lease", "Apt % (Smith)/Pics", "Leases/%", "Apt % lease")
  moves = plan_for(["{habit.replace("%", "{first}{gap}{second}")}/a.pdf"]).moves
  for to in moves.map(move => path_text(move.route.to)) {
    expect "{to.replace("-", "").replace(".", "")}/".starts_with("Units/Unit {first}{second}/")
  }
}

test "a dash alone doesn't join two letters to an apartment, whatever the folder holds" {
  apartment = each("Apt 5", "Unit 4B", "Apt C", "Leases/Apt 101")
  ending = each("-LL", "–ph", "-Li", "-of", "-LL lease", "-LLLease", "-LL's pics", "-ph (Smith)")
  expect is_held_as_unclear(["{apartment}{ending}/{each("", "Lease/")}"])
}

test "a repeated number is treated just as a second number is" {
  path = each("Apt 2_%/Lease/", "Units/2 - %/Lease/", "Leases/2_%/", "Apt 2 (Unit %)/", "2_% pics/")
  expect outcome([path.replace("%", "2")])
    == outcome([path.replace("%", "1")]).map(line => line.replace("1", "2"))
  expect is_held_as_unclear(["{each("Apt 2001_2001", "Apt B Unit B")}/Lease/"])
}

// ---- Bare numbers and floors

test "a number by itself is an apartment where apartments are expected" {
  expect outcome(["Units/7/", "Leases/12/"])
    == ["Units/7 -> Units/Unit 7", "Leases/12 -> Units/Unit 12/Lease"]
  expect outcome(["Units/2019/"]) == ["Units/2019?"]
}

test "where no apartment is expected, a bare number needs a subfolder or another folder to confirm it" {
  expect outcome(["4B/Lease/"]) == ["4B -> Units/Unit 4B"]
  expect outcome(["101 photos/", "Units/101/"])
    == ["Units/101 -> Units/Unit 101", "101 photos -> Units/Unit 101/Photos"]
  expect outcome(["101 photos/", "1099/a.pdf", "12/Photos/"]) == ["101 photos?", "1099?", "12?"]
}

test "a number that holds other apartments isn't taken for one unasked" {
  expect outcome(["Leases/1/{each("Apt 101", "101", "2019/Apt 2")}/a.pdf"]) == ["Leases/1?"]
  expect outcome(["Units/1/Leases/Apt 101/a.pdf"]) == ["Units/1?"]
}

test "a floor isn't taken for an apartment, though its own have tenants' names or short numbers" {
  (floor, inner) = each(("1", "101 Smith"), ("12", "4B"), ("2", "A"), ("3", "1"))
  expect outcome(["Leases/{floor}/{inner}/a.pdf"]) == ["Leases/{floor}?"]
}

// ---- Apartments with letters or names

test "once a building names an apartment, letters do all that a number does" {
  apartment = each("PH", "Garden", "Rear")
  known = each("Apt %/Lease/a.pdf", "Units/Unit %/", "Bob/suite %/")
  path = each(
    "Apt % pics/a.jpg",
    "Apt %'s lease/a.pdf",
    "2020 Unit % lease/a.pdf",
    "Apt % 2019/Lease/a.pdf",
    "Apt % roof photos/a.jpg",
    "Apt % insurance/a.pdf",
    "Apt % files/Pics/a.jpg",
    "Apt % East/Lease/a.pdf",
    "Apt % & 5 pics/a.jpg",
    "Apt % & Apt Basement pics/a.jpg",
    "Pics/Apt % kitchen/a.jpg",
    "Photos/Apt % pics/a.jpg",
    "Apt 5/Apt % lease/a.pdf",
  )

  lettered = outcome([known, path].map(each => each.replace("%", apartment)))
  numbered = outcome([known, path].map(each => each.replace("%", "77")))
  expect lettered.map(line => line.replace(apartment, "77")).sorted() == numbered.sorted()
}

test "a known apartment's letters are only read after a word such as Apt" {
  beside: List<Text> = ["Units/Unit PH/Lease/", "Units/Unit Garden/Lease/"]
  path = each("Garden photos/a.jpg", "Tower PH pics/a.jpg", "Apt AC photos/a.jpg", "Apts PH pics/")
  expect outcome(beside + [path]) == outcome([path])
}

test "a name that lists two lettered apartments is still held" {
  planned = plan_for(["Units/Unit PH/Lease/", "Apt PH & Garden pics/a.jpg"])
  expect planned.moves.is_empty() and planned.questions[0].obstacle == :unclear_apartment
}

test "one of the outline's own names isn't taken for a lettered apartment's" {
  standard = outline.parse("Unit AC service\nUnit \{number}")
  planned = plan_building(standard, folder_of(standard, "Oak", ["Unit AC service/a", "Apt AC/"]))
  expect planned.moves.map(move => path_text(move.route.to)) == ["Unit AC"]
  expect planned.questions.is_empty()
}

test "the words One to Twenty do all that Garden does" {
  small = "One Two Three Four Five Six Seven Eight Nine Ten Eleven Twelve"
  large = "Thirteen Fourteen Fifteen Sixteen Seventeen Eighteen Nineteen Twenty"
  word = each("{small} {large}".words().map(each => Text(each)))
  path = each("Apt %/Pics/", "Leases/Unit %/", "Apt % pics/", "Apt 4 & %/", "Units/%/", "Tower %/")
  paths = [path, each("", "Units/Unit %/Lease/")]
  found = outcome(paths.map(each => each.replace("%", word)))
  expect found.map(line => line.replace(word, "Garden"))
    == outcome(paths.map(each => each.replace("%", "Garden")))
}

// ---- Dates

test "a month or a date isn't taken for an apartment unasked" {
  expect plan_for(["Leases/{each("2019/11", "05-2019", "20190501")}/a.pdf"]).moves.is_empty()
}

test "an apartment is still known by its number if it holds dates, or is filed under a year" {
  inner = each("2019/5", "2019-05-01", "1 Signed")
  expect outcome(["Leases/7/{inner}/a.pdf"]) == ["Leases/7 -> Units/Unit 7/Lease"]
  expect outcome(["Leases/101/Form 1099/a.pdf"]) == ["Leases/101 -> Units/Unit 101/Lease"]
  expect outcome(["Leases/2019/101/a.pdf"]) == ["Leases/2019/101 -> Units/Unit 101/Lease/2019"]
}

test "a dash before a year, a date or a floor changes nothing" {
  path = each(
    "Finances @2019/Bills/a.pdf",
    "Apt 4 lease @2019/a.pdf",
    "Leases/@20190501/a.pdf",
    "Leases/2019/@5/a.pdf",
    "Leases/@1/101 Smith/a.pdf",
    "Leases/@101/1203/a.pdf",
    "@12/Lease/a.pdf",
  )

  with_dash =
    outcome([path.replace("@", "-")]).map(line => { line.replace(" -> ", " > ").replace("-", "") })

  expect with_dash == outcome([path.replace("@", "")]).map(line => line.replace(" -> ", " > "))
}

test "a quarter or a fiscal year is treated just as 05-2019 is" {
  date = each("Q1", "q2", "Q3", "Q4", "FY19", "fy2020")
  path = each(
    "Leases/%/a.pdf",
    "Units/%/Lease/a.pdf",
    "%/Lease/a.pdf",
    "% lease/a.pdf",
    "Pics/%/a.jpg",
    "Bills %/a.pdf",
    "Leases/%/Apt 4/a.pdf",
    "Leases/Apt 4/%/a.pdf",
    "Leases/101/%/a.pdf",
    "Apt 4 lease %/a.pdf",
  )

  paths = [path, each("Misc/", "Leases/%/b.pdf")]
  found = outcome(paths.map(each => each.replace("%", date)))
  expect found.map(line => line.replace(date, "05-2019")).sorted()
    == outcome(paths.map(each => each.replace("%", "05-2019"))).sorted()
}

test "any day is treated as 12-31-2023 is, however it's written" (seed: u64) {
  var rng = random.new(seed)
  (month, day, year) = (rng.between(1, 12), rng.between(1, 31), rng.below(100).zero_pad(2))
  width = rng.between(1, 2)
  written = pick(edit rng, [
    "{month.zero_pad(width)}-{day.zero_pad(width)}-{year}",
    "{day.zero_pad(width)}-{month.zero_pad(width)}-{year}",
    rng.below(100_000_000).zero_pad(8),
  ])

  for habit in ["Leases/%", "Units/%/Lease", "%/Lease", "Units/% visit/Pics", "Apt %", "% pics"] {
    found = outcome(["{habit.replace("%", written)}/a.pdf"])
    expect found.map(line => line.replace(written, "12-31-2023"))
      == outcome(["{habit.replace("%", "12-31-2023")}/a.pdf"])
  }
}

const date_numbers: List<Text> = [
  "Q1", "fy19", "05-2019", "20190501", "12-31-23", "01152019", "2019/5", "2019/12", "2019-05-01",
]

const other_numbers: List<Text> = ["5", "12", "4B", "101", "2-101", "Q5", "2019/13", "Apt 5 Rear"]

// Bills keeps a year from being asked about in place of the folder that's in it.
fn paths_with(folder: Str) -> List<Text> { ["{folder}/Bob/a.pdf", "2019/Bills/"] }

// An answer that was given in Elm.
fn answer_in_elm(folder: Str, choice: answers.Choice) -> Answer {
  [question] = plan_for(paths_with(folder)).questions else panic("expected one question")
  Answer(example(), "Elm", question.folder, question.at, choice)
}

test "no answer passes between a date and another number, even if it was saved before they differed" {
  set_time_limit(120s)
  (asked, others) = each((date_numbers, other_numbers), (other_numbers, date_numbers))
  subject = each("", " walkthrough")
  choice =
    each(answers.Choice.becomes(unit), :becomes("Insurance"), :goes_inside("Units"), :keep, :open)
  saved = answer_file.line_for(answer_in_elm("{each(asked)}{subject}", choice))
  hints = answer_file.parse(saved.replace(`"date"`, each(`"date"`, `"other"`)))
  among_units = others.filter(other => not other.has('/')).map(other => "Units/{other}")
  paths = (others + among_units).flat_map(other => paths_with("{other}{subject}"))
  expect outcome(paths, hints) == outcome(paths)
}

// ---- Hints

test "an answer settles a tie" {
  hint = answer_about("Reports/a.pdf", :becomes("Maintenance/Reports"))
  expect outcome(["Misc/Reprots/b.xls"], [hint]) == ["Misc/Reprots -> Maintenance/Reports"]
}

test "under another parent, an answer is only evidence" {
  hint = answer_about("Scans/a.pdf", :becomes("Financials/Invoices"))
  expect outcome(["Financials/Scans/b.pdf"], [hint]) == ["Financials/Scans -> Financials/Invoices"]
  expect outcome(["Maintenance/Scans/b.pdf"], [hint]) == ["Maintenance/Scans?"]
}

test "a folder that's kept goes along with its parent" {
  hint = answer_about("Maintenance/Bob/", :keep)
  expect outcome(["Repairs/Bob/"], [hint]) == ["Repairs -> Maintenance"]
}

test "a folder that was put inside a section isn't asked about there" {
  hint = answer_about("Bob/", :goes_inside("Maintenance"))
  expect outcome(["Bob/"], [hint]) == ["Bob -> Maintenance/Bob"]
  expect outcome(["Maintenance/Bob/"], [hint]).is_empty()
}

test "a folder that's opened has its subfolders sorted" {
  hint = answer_about("Apt 4 Smith/Bob/", :open)
  expect outcome(["Apt 5 Smith/Pics/"], [hint]) == ["Apt 5 Smith/Pics -> Units/Unit 5/Photos"]
}

test "an answer about Misc doesn't stall the plan of a Misc that was copied into itself" {
  hint = answer_about("Misc/Bob/", :open)
  expect plan_for(["{"Misc/".repeat(40)}Bob/"], [hint]).questions.size == 1
}

test "no answer stalls the plan of a Misc or a year that was copied into itself" {
  name = each("Misc", "2019")
  choice = each(answers.Choice.open, :keep, :becomes("Financials"), :goes_inside("Financials"))
  hints = ["", "Financials/"].map(parent => answer_about("{parent}{name}/Bob/", choice))
  planned = plan_for(["{"{name}/".repeat(40)}Bob/"], hints)
  expect planned.moves.size <= 1 and planned.questions.size <= 1
}

test "a number that an answer makes an apartment's is that for its subfolders too" {
  hint = answer_about("7/Pics/", :becomes("Units/Unit \{number}"))
  expect outcome(["8/Pics/"], [hint])
    == ["8 -> Units/Unit 8 but Pics", "8/Pics -> Units/Unit 8/Photos"]
}

test "answers about other folders never put two apartments with one number together" {
  (first, second) = each(("Front", "Rear"), ("ne", "sw"), ("Upstiars", "Downstairs"))
  (habit, choice) = each(
    ("Apt 3 %", answers.Choice.becomes(unit)),
    ("Apt 3 %", :open),
    ("Units/3 %", :becomes(unit)),
    ("Apt 3 % contract", :becomes("{unit}/Lease")),
    ("Apt 3 % lease", :goes_inside("{unit}/Lease")),
  )
  folders = [first, second].map(word => habit.replace("%", word))
  hints = folders.map(folder => answer_about("{folder.replace("3", "1")}/Bob/", choice))
  expect outcome(folders.map(folder => "{folder}/Lease/"), hints).sorted()
    == folders.map(folder => "{folder}?").sorted()
  expect not plan_for(["{folders[0]}/Lease/"], hints).moves.is_empty()
}

test "answers that are only evidence don't merge two apartments with one number, whatever the words" {
  hints = ["Apt 1 Loft/", "Apt 2 Cottage/"].map(path => answer_about(path, :becomes(unit)))
  expect outcome(["Units/Apt 3 Loft/"], hints) == ["Units/Apt 3 Loft -> Units/Unit 3"]
  expect outcome(["Units/Apt 3 Cottage/", "Units/Apt 3 Loft/"], hints)
    == ["Units/Apt 3 Cottage?", "Units/Apt 3 Loft?"]
}

test "a word is part of an apartment's name if a folder is called just that" {
  hint = answer_about("Apt 1 Loft lease/", :goes_inside("{unit}/Lease"))
  expect outcome(["Apt 3/", "Apt 3 Loft/", "Apt 3 Loft lease/"], [hint])
    == ["Apt 3 -> Units/Unit 3", "Apt 3 Loft lease?", "Apt 3 Loft?"]
}

test "an answer about a subject serves an apartment that has other folders" {
  hint = answer_about("Apt 1 contract/", :becomes("{unit}/Lease"))
  expect plan_for(["Apt 3 contract/", "Apt 3 pics/"], [hint]).questions.is_empty()
}

test "an answer about a floor serves another whose apartments have their own numbers" {
  hint = answer_about("First floor/Apt 101/", :open)
  expect plan_for(["First floor/Apt 102/", "Leases/Apt 102/"], [hint]).questions.is_empty()
}

test "an answer about a floor's number isn't one about every apartment" {
  hint = answer_about("Leases/1/Apt 101/a.pdf", each(answers.Choice.keep, :becomes("Insurance")))
  expect outcome(["Leases/Apt 4/a.pdf"], [hint]) == ["Leases/Apt 4 -> Units/Unit 4/Lease"]
  expect outcome(["Leases/4/a.pdf"], [hint]) == ["Leases/4 -> Units/Unit 4/Lease"]
}

test "opening one floor sorts its apartments, but doesn't open what may be an apartment" {
  hint = Answer { ..answer_about("Units/1/Apt 101/", :open), folder: "Oak/Units/1" }
  expect outcome(["Units/1/Apt 101/Lease/"], [hint])
    .has("Units/1/Apt 101/Lease -> Units/Unit 101/Lease/1")
  expect outcome(["Units/7/Apt 5 lease/"], [hint]) == ["Units/7?"]
}

// ---- The answer about a folder itself

test "an answer stays with its folder as that grows, but is only a hint for a new one at its path" {
  own = own_answer("Scans", :becomes("Insurance"), ["Scans/a.pdf"])
  pictures: List<Text> = ["Scans/b.jpg", "Scans/Roof/c.jpg"]
  expect outcome(pictures + ["Scans/a.pdf"], [own]) == ["Scans -> Insurance"]
  expect outcome(pictures, [own]) == ["Scans?"]
  expect outcome(pictures, [Answer { ..own, held: [] }]) == ["Scans -> Insurance"]
}

test "a tie that's added to Misc stays put, and nothing else there moves against the answer" {
  paths: List<Text> = ["Misc/a.pdf", "Misc/Pics/", "Misc/Reports/"]
  expect outcome(paths, [own_answer("Misc", :keep, paths[..1])]).is_empty()
  expect outcome(paths, [own_answer("Misc", :becomes("Insurance"), paths[..1])])
    == ["Misc/Reports?"]
}

test "once a tie in Misc is answered, Misc and the tie each follow their own answer" {
  paths: List<Text> = ["Misc/a.pdf", "Misc/Reports/"]
  var given: List<Answer> = [own_answer("Misc", :becomes("Insurance"), paths[..1])]
  given.push(own_answer("Misc/Reports", :becomes("Financials/Reports"), paths, given))
  expect outcome(paths, given)
    == ["Misc -> Insurance but Reports", "Misc/Reports -> Financials/Reports"]
}

test "an answer keeps its number, though the folder joins a numbered list" {
  own = own_answer("2 Photos", :becomes("{unit}/Photos"), ["2 Photos/a.jpg"])
  expect outcome(["1 Bills/", "2 Photos/a.jpg"], [own]).has("2 Photos -> Units/Unit 2/Photos")
}

test "an answer comes before the standard name that a later one about its parent gives it" {
  paths: List<Text> = ["Bob/Reports/a.pdf"]
  var given: List<Answer> = [own_answer("Bob", :open, paths)]
  given.push(own_answer("Bob/Reports", :becomes("Maintenance/Reports"), paths, given))
  given.push(own_answer("Bob", :becomes("Financials"), paths))
  expect outcome(paths, given).has("Bob/Reports -> Maintenance/Reports")
}

test "an answer that was saved about a name with two capitals still counts" {
  own = own_answer("Apt 3 NE", :keep, ["Apt 3 NE/a.pdf"])
  expect outcome(["Apt 3 NE/a.pdf", "Apt 3 NE/Lease/"], [own]).is_empty()
}

test "a kept folder keeps its answer when its parent becomes a section" {
  parent = each("Finances", "Misc")
  var given: List<Answer> = [
    own_answer("{parent}/Bob", :keep, ["{parent}/Bob/a.xls", "Misc/Pics/"]),
  ]
  given.push(answer_about("Misc/a.pdf", :becomes("Financials")))
  given.push(answer_about("Financials/Bob/a.pdf", :becomes("Insurance")))
  expect outcome(["Financials/Bob/a.xls", "Financials/Bob/b.pdf"], given).is_empty()
}

test "a kept folder's answer isn't another apartment's, nor a namesake's while the folder is there" {
  own = own_answer("Apt 4/Bob", :keep, ["Apt 4/Bob/a.xls"])
  given = [own, answer_about("Apt 1/Bob/a.pdf", :becomes("{unit}/Lease"))]
  expect outcome(["Units/Unit 4/Bob/b.pdf", "Units/Unit 5/Bob/b.pdf"], given)
    == ["Units/Unit 5/Bob -> Units/Unit 5/Lease"]
  expect outcome(["Apt 4/Bob/a.xls", "Units/Unit 4/Bob/b.pdf"], given)
    .has("Units/Unit 4/Bob -> Units/Unit 4/Lease")
}

test "an answer that has moved a year doesn't stall the plan of one that's copied into itself" {
  own = own_answer("2019", :becomes("Financials"), ["2019/Bob/"])
  expect plan_for(["Financials/{"2019/".repeat(40)}Bob/"], [own]).questions.size == 1
}

test "nothing that's decided about a folder above it takes a folder from its answer" {
  paths: List<Text> = ["Bob/2019/Reports/a.pdf", "Bob/b.pdf"]
  opened = answer_about("Bob/Zed/", :open)
  own = own_answer("Bob/2019/Reports", :becomes("Financials/Reports"), paths, [opened])
  choice = each(answers.Choice.keep, :becomes("Insurance"), :goes_inside("Maintenance"))
  later = Answer { ..own_answer("Bob", choice, paths), folder: each("Elm/Bob", "Oak/Bob") }
  expect outcome(paths, [opened, own, later]).has("Bob/2019/Reports -> Financials/Reports/2019")
}

test "a folder that's only made to hold an answered one is neither asked about nor moved" {
  (folder, section, now) = each(
    ("2019/Bob", "Financials", "Financials/2019/Bob"),
    ("Apt 4/Bob", "Maintenance", "Maintenance/Apt 4/Bob"),
    ("2019/101 pics", unit, "Units/Unit 101/2019/101 pics"),
  )
  own = own_answer(folder, :goes_inside(section), ["{folder}/a.jpg", "2019/Bills/"])
  expect outcome(["{folder}/a.jpg"], [own]).has("{folder} -> {now}")
  expect outcome(["{now}/a.jpg"], [own]).is_empty()
}

// ---- Tenants' names

test "a tenant's folder is planned just as it would be without the name" {
  set_time_limit(120s)
  ending = each(" (Smith)", "-O'Brien", " Ann McDonald")
  folder = each(
    "Apt 101%",
    "Units/101%",
    "Misc/Apt 101%",
    "2019/Apt 101%",
    "2019 Apt 101%",
    "Leases/Apt 101%",
    "Photos/Apt 101%",
    "Financials/Apt 101%",
    "Apt 5/Apt 101%",
  )
  inside = each("keys.txt", "Leese/a.pdf", "Bob/", "Insurance/a.pdf", "Apt 6 lease/", "2020/Lease/")
  paths = ["{folder}/Pics/a.jpg", "{folder}/{inside}", each("", "Units/Suite 101%/Lease/a.pdf")]
  named = outcome(paths.map(path => path.replace("%", ending)))
  expect named.all(
    line => not (line.cut_text(" -> ").1 else "").cut_text(" but ").0.contains(ending)
  )
  expect named.map(line => line.replace(ending, ""))
    == outcome(paths.map(path => path.replace("%", "")))
}

test "a tenant's name is dropped from the outline's own name for an apartment" {
  name = each("Unit %", "%", "#%", "Rental Unit %")
  standard = outline.parse("Units\n  {name.replace("%", "\{number}")}\n    Lease")
  path = "Units/{name.replace("%", "101")}"
  planned = plan_building(standard, folder_of(standard, "Oak", ["{path} (Smith)/Lease/"]))
  expect planned.moves.map(move => path_text(move.route.to)) == [path]
}

test "a tenant's name doesn't begin with two capitals, whatever the hints and its neighbors" {
  name = each("Apt 3 NE", "Apt 3 (NE)", "Units/Unit 3 - NE Smith", "Units/103 NE", "Units/103-ne")
  hints = ["Apt 1 NE/", "Units/101 NE/"].map(path => answer_about(path, :becomes(unit)))
  expect is_held_as_unclear(["{name}/Lease/", each("", "Units/Unit 3/")], hints[..each(0, 2)])
}

test "a short name is a tenant's, unless it's two capitals or two letters joined by a dash" {
  name =
    "Apt 8{each(" Li", " - Li", "-McDonald", "-O'Brien", "-Lee", " Ann NG", " Diaz-Li", " LEE")}"
  expect outcome(["{name}/Lease/"]) == ["{name} -> Units/Unit 8"]
}

test "two tenants of one apartment are asked about, but one tenant's two folders are merged" {
  expect outcome(["Apt 3 (Jones)/Lease/", "Apt 3 (Smith)/Lease/"])
    == ["Apt 3 (Jones)?", "Apt 3 (Smith)?"]
  expect outcome(["Apt 3 (Smith)/Lease/", "Unit 3 Smith/Photos/"])
    == ["Apt 3 (Smith) -> Units/Unit 3", "Unit 3 Smith -> Units/Unit 3"]
}

test "two apartments with one number aren't taken for two tenants" {
  (first, second) = each(
    ("Front", "Rear"),
    ("ne", "sw"),
    ("Northeast", "Northwest"),
    ("Downstairs", "Upstiars"),
    ("New Wing", "Old Wing"),
    ("first floor", "second floor"),
    ("Lee, lower", "Lee, upper"),
  )
  habit = each("Apt 3 %", "Apt 3 (%)", "Units/Unit 3 - %")
  (one, other) = (habit.replace("%", first), habit.replace("%", second))
  expect outcome(["{one}/Lease/", "{other}/Lease/"]) == ["{one}?", "{other}?"]
  expect outcome(["{one}/Lease/", "Units/Unit 3/Lease/"]) == ["{one}?"]
  expect outcome(["{one}/Lease/"]) == ["{one} -> Units/Unit 3"]
}

test "a number is seen in another folder, though a tenant's first letter runs into it" {
  expect outcome(["Apt 3 Rear/Lease/", "Apt 3-O'Brien/Lease/"]) == ["Apt 3 Rear?", "Apt 3-O'Brien?"]
}

test "an answer reaches a tenant's folder by its whole name" {
  hints = [
    answer_about("Apt 4 eviction/Bob/", :keep),
    answer_about("Units/104 Lee/Bob/", :keep),
    answer_about("Apt 4 flood/Bob/", :goes_inside("Photos")),
  ]
  expect outcome(
    ["{each("Apt 5 eviction", "Units/105 Lee", "Photos/Apt 5 flood")}/Pics/a.jpg"],
    hints,
  ) == []

  other = answer_about("Financials/Apt 4/Lease/", :keep)
  expect outcome(["Financials/Apt 5 Lee/Lease/"], [other]) == ["Financials/Apt 5 Lee?"]
  own = answer_about("Financials/Apt 4 Lee/Lease/", :keep)
  expect outcome(["Financials/Apt 5 Lee/Lease/", "Financials/Apt 6/Lease/"], [own])
    == ["Financials/Apt 6?"]
}

test "an answer that only wins as evidence still reaches a tenant's folder by its whole name" {
  hint = answer_about("Units/Apt 4 eviction/a.pdf", :becomes("{unit}/Lease"))
  expect outcome(
    ["Apt 5 eviction/Lease/a.pdf", "Apt 5 eviction/Bob/", "Apt 5 eviction/Court/"],
    [hint],
  ) == ["Apt 5 eviction -> Units/Unit 5/Lease"]
}

test "what an answer takes out of a tenant's folder keeps the apartment, but not the name" {
  hint = answer_about("Apt 4/Policies/", :becomes("Insurance"))
  expect outcome(["Apt 5 (Lee)/Lease/", "Apt 5 (Lee)/Policies/"], [hint])
    .has("Apt 5 (Lee)/Policies -> Insurance/Apt 5")
}

test "a tenant's folder explains no other sort of its number, and takes no answer from one" {
  paths: List<Text> = ["103 pics/", "103 lease/", "Units/103 Kim/Lease/", "Units/103 Lee/Lease/"]
  expect outcome(paths) == ["103 lease?", "103 pics?", "Units/103 Kim?", "Units/103 Lee?"]
  hints = ["105 pics/", "Units/105 Kim/Bob/"].map(path => answer_about(path, :keep))
  expect outcome(paths, hints) == ["103 lease?", "Units/103 Lee?"]
}

test "a tenant's folder explains that tenant's other folders, but takes no answer from them" {
  standard = outline.parse("Agreements [documents]\nUnits\n  Unit \{number}\n    Rental agreement")
  paths: List<Text> = ["103 Lee agreements/a.pdf", "Units/103 Lee/Rental agreement/"]
  expect plan_building(standard, folder_of(standard, "Oak", paths[..1])).questions.is_empty()
  expect plan_building(standard, folder_of(standard, "Oak", paths)).questions is [question]
    and question.at.apartment() == "103"

  hint = answer_about("105 Lee pics/", :keep)
  expect outcome(["103 Lee pics/", "Units/103 Lee/Lease/"], [hint])
    == ["Units/103 Lee -> Units/Unit 103"]
}

test "no hint files a tenant's folder under its apartment beside another sort of that number" {
  choice = each(answers.Choice.becomes(unit), :becomes("{unit}/Lease"), :open)
  hint = answer_about("Apt 1 Loft/Bob/", choice)
  expect outcome(["Apt 3 Loft/Lease/", "Units/Unit 3/"], [hint]) == ["Apt 3 Loft?"]
  expect plan_for(["Apt 3 Loft/Lease/"], [hint]).moves.size == 1
}

test "no hint drops a tenant's name from a bare number in a Misc, beside another sort of it" {
  hint = answer_about("Units/Apt 5 Lee/Bob/", :becomes("{unit}/Lease"))
  tenant = "Units/Misc/103 Lee"
  expect outcome(["{tenant}/Lease/", "Bob/Apt 103 Lee/"], [hint])
    == ["{tenant} -> Units/Unit 103/Lease", "Bob?"]
  expect plan_for(["{tenant}/Lease/", "Bob/Apt 103/"], [hint]).moves.is_empty()
}

test "a tenant's folder with a bare number takes no answer about folders that say Apt" {
  hint = answer_about("Units/Apt 5 Lee/Bob/", :keep)
  expect outcome(["Units/103 Lee/Lease/"], [hint]) == ["Units/103 Lee -> Units/Unit 103"]
}

test "an answer about Misc still reaches one that holds only tenants' folders" {
  hint = answer_about("Misc/Bob/", :becomes("Insurance"))
  paths: List<Text> = ["Misc/Apt 4 (Lee)/Lease/"]
  expect outcome(paths) == ["Misc/Apt 4 (Lee) -> Units/Unit 4"]
  expect outcome(paths, [hint]) == ["Misc -> Insurance"]
  expect outcome(paths + ["Misc/Pics/"], [hint])
    == ["Misc/Pics -> Photos", "Misc/Apt 4 (Lee) -> Units/Unit 4"]
  expect plan_for(["{"Misc/".repeat(40)}Pics/"], [hint]).moves.size == 1
}
