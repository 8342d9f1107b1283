// Questions, and what an answer does for its own folder and as a hint for others.
import random
import server/scenarios { CommandResult, run_command, write_file }
import /src/testing/commands { answer_elsewhere, apply, apply_unattended, expect_plan }
import /src/testing/drawn_buildings { Extension, Label, crowded_buildings, drawn_replies }
import /src/testing/fixtures {
  example_outline, pick, reports_and_units_outline, reports_outline, units_outline,
  with_every_section,
}
import /src/testing/machine { files, saved_answers, whereabouts, with_buildings, write_answers }
import /src/testing/printouts { Printout, question_count }

test "each kind of reply does what the menu says" with scenarios {
  (typed, expected) = each(
    ("1", "Financials/Reports/Pics/a.jpg"),
    ("In 1", "Financials/Reports/Reports/Pics/a.jpg"),
    ("photos", "Photos/Pics/a.jpg"),
    ("o", "Photos/a.jpg"),
    ("k", "Reports/Pics/a.jpg"),
    ("", "Reports/Pics/a.jpg"),
    ("0\n99\nin\n-9223372036854775808\nUnit 4\n?\n2", "Maintenance/Reports/Pics/a.jpg"),
  )
  with_buildings(reports_outline, ["Oak/Reports/Pics/a.jpg"], () => {
    apply("{typed}\n")
    expect files().has("Oak/{expected}")
    expect question_count(run_command("apply outline all").stdout)
      == if typed == "" { 1 } else { 0 }
  })
}

test "after a quit or the end of the input, the confident moves still happen" with scenarios {
  with_buildings(
    reports_outline,
    ["Elm/Reports/a.pdf", "Oak/Pics/b.jpg", "Oak/Reports/c.pdf"],
    () => {
      output = run_command("apply outline all", input: each("q\n1\n", "")).stdout
      expect question_count(output) == 1 and output.ends_with("2 folders waiting\n")
      expect files() == ["Elm/Reports/a.pdf", "Oak/Photos/b.jpg", "Oak/Reports/c.pdf"]
    },
  )
}

test "the loose files that moves leave behind are asked about in the same run" with scenarios {
  with_buildings(reports_outline, ["Oak/Misc/Pics/a.jpg", "Oak/Misc/b.txt"], () => {
    expect run_command("apply outline all", input: "o\nfinancials\n").stdout
      .contains("can't be done")
    expect files().has("Oak/Financials/b.txt") and files().has("Oak/Photos/a.jpg")
  })
}

test "folders that would trade places are held" with scenarios {
  paths: List<Text> = ["Oak/Financials/2019/a.pdf", "Oak/Maintenance/2019/b.pdf"]
  with_buildings(reports_outline, paths, () => {
    output = run_command("apply outline all", input: "Maintenance\nFinancials\n").stdout
    expect output.count("folders that would trade places") == 2
    expect files() == paths + ["reshape-answers.jsonl"]
  })
}

test "one answer serves the remaining buildings, and later runs" with scenarios {
  with_buildings(reports_outline, ["Elm/Reports/a.pdf", "Oak/Reprots/b.pdf"], () => {
    output = run_command("apply outline all", input: "2\n").stdout
    expect question_count(output) == 1
    expect output.starts_with("""
      Elm
        Where does Reports belong? It holds a.pdf.
            1) Financials/Reports  (score 100)
            2) Maintenance/Reports  (score 100)
      """)

    write_file("all/Pine/reports/c.pdf", "")
    expect question_count(run_command("apply outline all").stdout) == 0
    expect files() == [
      "Elm/Maintenance/Reports/a.pdf", "Oak/Maintenance/Reports/b.pdf",
      "Pine/Maintenance/Reports/c.pdf", "reshape-answers.jsonl",
    ]
  })
}

test "opening a folder raises questions in it, and those answers serve the next building too"
    with scenarios {
  paths = with_every_section("Elm", ["Handover/Pics/a.jpg", "Handover/Keys/list.dat"])
    + with_every_section("Oak", ["Handover/Pics/b.jpg", "Handover/Keys/list.dat"])
  lines = """
    Elm
      Where does Handover belong? It holds Keys/, Pics/.
          1) Photos  (score 30)
          N: it is that section   in N: put it inside that section   ?: list all sections
          k: keep it in its parent   o: sort its subfolders one by one   Enter: skip   q: stop asking
      >{" "}
      Where does Handover/Keys belong? It holds list.dat.
          N: it is that section   in N: put it inside that section   ?: list all sections
          k: keep it in its parent   Enter: skip   q: stop asking
      >{" "}
      That isn't one of the choices.
      >{" "}
      move    Handover/Pics -> Photos  (spelling 100, parents +15, contents +15)
      move    Handover/Keys -> Maintenance/Keys  (as answered)
    Oak
      move    Handover/Pics -> Photos  (spelling 100, parents +15, contents +15)
      move    Handover/Keys -> Maintenance/Keys  (as answered)
    2 buildings: 0 already in shape, 4 folders moved, 0 sections created, 0 folders waiting
    """
  with_buildings(reports_and_units_outline, paths, () => {
    expect run_command("apply outline all", input: "o\nGarage\nin Maintenance\n")
      == CommandResult { stdout: "{lines}\n" }

    write_file("all/Elm/Maintenance/Keys/Pics/a.jpg", "")
    expect run_command("plan outline all") == CommandResult {
      stdout: "2 buildings: 2 already in shape, 0 folders to move, 0 sections to create, 0 folders waiting\n",
    }
  })
}

// The outline has Financials/Reports and Maintenance/Reports, and none of these favors either.
const neutral_parents: List<Text> = [
  "", "Misc/", "2019/", "Misc/2020/", "Units/", "Apts/", "apt #4/", "Apts/Unit 5/Misc/",
]

test "a tie waits through any answers about other names, and ends with one about its own" (
  seed: u64,
) with scenarios {
  set_time_limit(120s)
  var rng = random.new(seed)
  name = pick(edit rng, ["Reports", "reprots", "Report files", "Reports 2021"])
  tie = "{pick(edit rng, neutral_parents)}{name}/tie.pdf"
  others = crowded_buildings(edit rng).filter(path => not path.contains("/Reports/"))

  // Its parents get answers too, which mustn't carry it off.
  decoy = "Fir/{tie.replace(name, "Bob")}"
  with_buildings(example_outline, others + ["Oak/{tie}"], () => {
    answer_elsewhere(others + [decoy], drawn_replies(edit rng, 60))
    apply_unattended()
    expect whereabouts().get("Oak/{tie}") == "Oak/{tie}"

    // An answer about Oak's own Misc would come before the hint, so it's made another building's.
    write_answers(saved_answers().replace("Oak/", "Yew/"))
    section = pick(edit rng, ["Financials/Reports", "Maintenance/Reports"])
    write_file("all/Alder/{tie}", "Alder/{tie}")
    apply("{section}\n")
    expect whereabouts()["Oak/{tie}"].starts_with("Oak/{section}/")
  })
}

test "the answer about a folder stands, whatever is answered after it" with scenarios {
  with_buildings(reports_outline, ["Oak/Misc/Zed/a.pdf", "Oak/Zed/b.pdf"], () => {
    apply("Photos\nFinancials\n")
    expect files() == ["Oak/Financials/b.pdf", "Oak/Photos/Zed/a.pdf", "reshape-answers.jsonl"]
  })
}

test "an answer stands, though the next one shows that its number is an apartment's"
    with scenarios {
  with_buildings(units_outline, ["Oak/101 pics/a.jpg", "Oak/Lease 101/a.pdf"], () => {
    lines = """
      Oak
        Where does 101 pics belong? It holds a.jpg.
            1) Photos/101 pics  (score 130)
            2) Units/Unit 101/Photos  (score 130)
            N: it is that section   in N: put it inside that section   ?: list all sections
            k: keep it in its parent   Enter: skip   q: stop asking
        >{" "}
        Where does Lease 101 belong? It holds a.pdf.
            1) Units/Unit 101/Lease  (score 130)
            N: it is that section   in N: put it inside that section   ?: list all sections
            k: keep it in its parent   Enter: skip   q: stop asking
        >{" "}
        move    101 pics -> Insurance/101 pics  (as answered)
        move    Lease 101 -> Units/Unit 101/Lease  (spelling 100, parents +15, contents +15)
        create  Photos
        create  Units/Unit 101/Photos
      1 building: 0 already in shape, 2 folders moved, 2 sections created, 0 folders waiting
      """
    expect run_command("apply outline all", input: "in Insurance\n1\n")
      == CommandResult { stdout: "{lines}\n" }
  })
}

test "an answer stands, though it shows that its own number is an apartment's" with scenarios {
  with_buildings(example_outline, ["Oak/Repairs/101/a.pdf"], () => {
    expect question_count(run_command("apply outline all", input: "Units/Unit 101\n").stdout) == 1
    expect files().has("Oak/Units/Unit 101/a.pdf")
  })
}

test "a folder that was kept follows no hint once a file is added to it" with scenarios {
  paths: List<Text> = [
    "Oak/Vendors/a.xlsx",
    "Oak/Vendors/b.pdf",
    "Elm/Insurance/a.pdf",
    "Elm/Photos/a.jpg",
    "Elm/Units/list.txt",
    "Oak/Insurance/a.pdf",
    "Oak/Photos/a.jpg",
    "Oak/Units/list.txt",
  ]

  saved: List<Text> = [
    `{"situation":{"words":["vendor"],"numbers":[],"parent":"","has_subfolders":false,"mostly":"documents"},"choice":{"becomes":"Insurance"},"folder":"Elm/Vendors"}`,
    `{"situation":{"words":["vendor"],"numbers":[],"parent":"","has_subfolders":false,"mostly":"spreadsheets"},"choice":"keep","folder":"Oak/Vendors"}`,
  ]

  expect_plan(
    paths,
    """
      2 buildings: 2 already in shape, 0 folders to move, 0 sections to create, 0 folders waiting
      """,
    saved,
  )
}

test "a Misc that its answer would move waits whole for a tie that was added since" with scenarios {
  paths = with_every_section("Oak", ["Misc/a.pdf", "Misc/Pics/a.jpg", "Misc/Reports/b.pdf"])
  saved = `{"situation":{"words":["misc"],"numbers":[],"parent":"","has_subfolders":false,"mostly":"documents"},"choice":{"becomes":"Financials/Invoices"},"folder":"Oak/Misc","held":[3542905715]}`
  lines = """
    Oak
      ask     Misc/Reports: Financials/Reports or Maintenance/Reports?
    1 building: 0 already in shape, 0 folders to move, 0 sections to create, 1 folder waiting
    """
  with_buildings(reports_and_units_outline, paths, () => {
    write_answers(saved)
    expect run_command("plan outline all") == CommandResult { stdout: "{lines}\n" }
  })
}

test "a folder is where its answer put it, whatever is answered next or added to it" (seed: u64)
    with scenarios {
  set_time_limit(120s)
  var rng = random.new(seed)
  parent = pick(edit rng, ["", "Repairs/", "Maintenance/", "Stuff/", "2019/"])
  name = pick(edit rng, ["101", "101 pics", "Bob", "Misc", "Apt 5 Lee", "Q1"])
  reply = pick(edit rng, ["k", "k", "in Insurance", "in Financials", "in Units"])
  own = "Oak/{parent}{name}/own.jpg"
  with_buildings(example_outline, [own, "Oak/{parent}Pics/a.jpg", "Oak/Zed 101/a.pdf"], () => {
    apply("{reply}\n{drawn_replies(edit rng, 3)}")
    home = whereabouts()[own]
    expect home.ends_with("/{name}/own.jpg")
    if reply.strip_prefix("in ") is some(section) { expect home.starts_with("Oak/{section}/") }

    additions = rng.sample(["a.pdf", "b.pdf", "Lease/c.pdf", "Bills/d.pdf", "Reports/e.xls"], 2)
    added = additions.map(path => home.replace("own.jpg", path))
    for path in added + ["Oak/Apt 101/Lease/f.pdf"] { write_file("all/{path}", path) }

    // Its twin gets another answer. Pics keeps that from being about a kept folder's parent.
    twin = added + [home] + if reply == "k" { [home.replace("/{name}/own", "/Pics/a")] } else { [] }
    earlier = saved_answers()
    answer_elsewhere(twin.map(path => path.replace("Oak/", "Elm/")), "Correspondence\n")
    write_answers("{earlier}{saved_answers()}")
    apply()
    expect whereabouts()[own] == home
    for path in added { expect whereabouts()[path] == path }
  })
}

test "what an answer put in a section isn't taken out of it by a later run" with scenarios {
  (path, typed, expected) = each(
    ("Claims/Apt 4 photos/a.jpg", "Insurance", "Insurance/Apt 4 photos/a.jpg"),
    ("Financials/Apt 4/a.jpg", "Photos", "Photos/Apt 4/a.jpg"),
  )
  with_buildings(example_outline, ["Oak/{path}", "Oak/Zed/b.pdf"], () => {
    apply("{typed}\n")
    apply_unattended()
    expect files().has("Oak/{expected}")
  })
}

test "a folder that was buried in a section comes out, though an answer fills that section"
    with scenarios {
  paths: List<Text> = ["Elm/Camera/a.jpg", "Elm/Photos/Apt 4/b.jpg", "Oak/Photos/Apt 5/c.jpg"]
  with_buildings(example_outline, paths, () => {
    apply("Photos\n")
    expect whereabouts().values()
      == ["Elm/Photos/a.jpg", "Elm/Units/Unit 4/Photos/b.jpg", "Oak/Units/Unit 5/Photos/c.jpg"]
  })
}

const lowest_sections: List<Text> = ["Insurance", "Photos", "in Photos", "Financials/Invoices"]

test "a file that an answer sent to a lowest-level section is still there after the next run" (
  seed: u64,
) with scenarios {
  set_time_limit(120s)
  var rng = random.new(seed)
  paths = List.filled_by(6, index => {
    inner = rng.sample(Label.all, rng.between(1, 2)).map(label => label.text).join("/")
    outer = pick(edit rng, ["Bob", "Financials"])
    "Oak/{outer}/{inner}/file{index}.{pick(edit rng, Extension.all).text}"
  })

  // Zed is left waiting, so that the building doesn't fit.
  with_buildings(example_outline, paths, () => {
    write_file("all/Oak/Zed/zed.pdf", "Oak/Zed/zed.pdf")
    output = run_command("apply outline all", input: "{pick(edit rng, lowest_sections)}\n")
    answered = output.stdout.lines().filter(line => line.ends_with("(as answered)")).join("\n")
    promised = Printout("Oak\n{answered}")

    apply_unattended()
    for was, now in whereabouts() {
      if promised.destination_of(was) != was { expect now == promised.destination_of(was) }
    }
  })
}
