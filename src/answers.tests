import ./answer_file
import ./routes { path_text }
import ./testing/fixtures { example, folder_of }

// Each of these is about a top-level folder, given as its name and one path inside it.
fn answer(name: Str, inside: Str, choice: Choice) -> Answer {
  folder = folder_of(example(), name, [inside])
  Answer {
    situation: situation_of(example(), folder, Location { path: [folder.name], parent: top }),
    choice,
  }
}

fn settled(answers: [Answer], name: Str, inside: Str) -> Text? {
  folder = folder_of(example(), name, [inside])
  hints = answers.map(each => Hint.from_saved(each, example()))
  match try precedent(hints, example(), folder, Location { path: [folder.name], parent: top }) {
    :go(placement) => path_text(placement.route?.to else [])
    :keep => "keep"
    :open => "open"
  }
}

test "an answer settles folders with the same or a misspelled name" {
  answers = [answer("Scanned", "a.pdf", :becomes("Financials/Invoices"))]
  expect settled(answers, each("SCANNED files", "Scaned"), each("b.pdf", "more/b.doc", ""))
    == "Financials/Invoices"
  expect settled(answers, "Signed", "a.pdf") is none
}

test "files of another kind reopen the question, and its answer stands" {
  var answers: List<Answer> = [answer("Scans", "a.pdf", :becomes("Insurance"))]
  expect settled(answers, "Scans", "a.jpg") is none
  answers.push(answer("Scans", "a.jpg", :goes_inside("Insurance")))
  expect settled(answers, "Scans", "b.jpg") == "Insurance/Scans"
  expect settled(answers, "Scans", "b.pdf") == "Insurance"
}

test "answers that disagree settle nothing" {
  answers = [answer("Scans", "a.pdf", :keep), answer("Scans", "a.jpg", :becomes("Photos"))]
  expect settled(answers, "Scans", "a.mp4") is none
}

test "answers that disagree settle nothing, even about a folder just like both of theirs" {
  answers = [answer("Scans", "a.pdf", :keep), answer("Scans", "a.pdf", :becomes("Insurance"))]
  expect settled(answers, "Scans", "a.pdf") is none
}

test "an answer that was saved without its folder still counts" {
  line = `{"situation":{"words":["scan"],"numbers":[],"parent":"","has_subfolders":false,"mostly":"documents"},"choice":"keep"}`
  expect settled(answer_file.parse(line), "Scans", "a.pdf") == "keep"
}

test "an answer about one apartment sends another to its own folder" {
  answers = [answer("101", "a.pdf", :becomes("Units/Unit \{number}"))]
  expect settled(answers, "102", "a.pdf") == "Units/Unit 102"
  expect settled(answers, "2019", "a.pdf") is none
}

test "an answer that can't be followed is passed over" {
  expect settled([answer("Scans", "a.pdf", :becomes("Removed"))], "Scans", "a.pdf") is none
  expect settled([answer("Old", "Pics/", :open)], "Old", "a.pdf") is none
}
