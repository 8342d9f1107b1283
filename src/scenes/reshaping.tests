// What `plan` says and `apply` does, apart from any questions.
import file_details
import random
import server/scenarios { CommandResult, main_host, read_file, run_command, write_file }
import /src/testing/commands { answer_elsewhere, apply, apply_unattended }
import /src/testing/drawn_buildings {
  Drawing, Label, Typed, crowded_buildings, drawn_replies, expect_every_file_is_home,
}
import /src/testing/drawn_outlines
import /src/testing/fixtures {
  example_outline, fitting_building, reports_and_units_outline, reports_outline, with_every_section,
}
import /src/testing/machine { by_hand, change_count, files, folders, whereabouts, with_buildings }
import /src/testing/printouts { Printout }

test "missing sections are created" with scenarios {
  with_buildings(reports_outline, ["Oak/Financials/Reports/a.pdf", "Oak/Photos/b.jpg"], () => {
    expect run_command("apply outline all").stdout == """
      Oak
        create  Financials/Invoices
        create  Maintenance
        create  Maintenance/Reports
      1 building: 0 already in shape, 0 folders moved, 3 sections created, 0 folders waiting

      """
    expect folders().has("Oak/Financials/Invoices") and folders().has("Oak/Maintenance/Reports")
  })
}

test "a plan changes nothing" with scenarios {
  with_buildings(reports_outline, ["Oak/Pics/a.jpg"], () => {
    before = change_count()
    expect run_command("plan outline all").stdout.contains("  create  Maintenance\n")
    expect change_count() == before
  })
}

test "a building that fits isn't touched" with scenarios {
  with_buildings(reports_outline, fitting_building, () => {
    before = change_count()
    expect run_command("apply outline all").stdout.starts_with("1 building: 1 already in shape")
    expect change_count() == before
  })
}

test "a drawn building that fits isn't touched, whatever is answered about the one before it" (
  seed: u64,
) with scenarios {
  set_time_limit(120s)
  var rng = random.new(seed)
  drawn = drawn_outlines.draw(edit rng)
  with_buildings(drawn.outline, drawn.files.map(path => "Oak/{path}"), () => {
    untidy = drawn.files.filter(path => not path.ends_with("/Pics")).map(path => "Elm/Old {path}")
    answer_elsewhere(untidy.first_items(8) + ["Elm/Bob/a.pdf"], drawn_replies(edit rng, 20))
    write_file("all/Oak/loose.txt", "")

    before = change_count()
    expect run_command("apply outline all").stdout.starts_with("1 building: 1 already in shape")
    expect change_count() == before
  })
}

test "confident matches move, and a tie stays put" with scenarios {
  with_buildings(
    reports_outline,
    ["Oak/Finances/Bills/a.pdf", "Oak/Finances/b.txt", "Oak/Misc/Pics/c.jpg", "Oak/Reports/d.pdf"],
    () => {
      planned = run_command("plan outline all").stdout
      done = run_command("apply --no-questions outline all").stdout
      expect done == """
        Oak
          move    Finances -> Financials  (spelling 100, parents +15, contents +15)
          move    Misc/Pics -> Photos  (spelling 100, parents +15, contents +15)
          move    Finances/Bills -> Financials/Invoices  (spelling 100, parents +15, contents +15)
          create  Financials/Reports
          create  Maintenance
          create  Maintenance/Reports
          ask     Reports: Financials/Reports or Maintenance/Reports?
        1 building: 0 already in shape, 3 folders moved, 3 sections created, 1 folder waiting

        """
      expect planned == done.replace(" moved", " to move").replace(" created", " to create")
      expect files() == [
        "Oak/Financials/Invoices/a.pdf", "Oak/Financials/b.txt", "Oak/Photos/c.jpg",
        "Oak/Reports/d.pdf",
      ]
      expect not folders().has("Oak/Finances") and not folders().has("Oak/Misc")
    },
  )
}

test "the plan says what a move leaves behind" with scenarios {
  with_buildings(reports_outline, ["Oak/Repairs/Misc/Pics/a.jpg", "Oak/Repairs/Misc/b.txt"], () => {
    expect run_command("plan outline all").stdout.contains("\n  leave   Repairs/Misc: ")
    apply_unattended()
    expect files() == ["Oak/Photos/a.jpg", "Oak/Repairs/Misc/b.txt"]
  })
}

test "a plan lists its moves, then what they leave behind, and then its questions" with scenarios {
  paths = with_every_section("Oak", [
    "2019/Bills/a.pdf", "Repairs/a.pdf", "Repairs/Misc/Pics/a.jpg", "Repairs/Misc/b.txt",
    "Reports/a.pdf",
  ])

  lines = """
    Oak
      move    Repairs -> Maintenance  (spelling 100, parents +15, contents 0)
      move    Repairs/Misc/Pics -> Photos  (spelling 100, parents -15, contents +15)
      move    2019/Bills -> Financials/Invoices/2019  (spelling 100, parents 0, contents +15)
      leave   Repairs/Misc: what has no move of its own stays here
      ask     Reports: Financials/Reports or Maintenance/Reports?
    1 building: 0 already in shape, 3 folders to move, 0 sections to create, 1 folder waiting
    """
  with_buildings(reports_and_units_outline, paths, () => {
    expect run_command("plan outline all") == CommandResult { stdout: "{lines}\n" }
  })
}

test "a numbered list loses its numbers, and a missing section is dug out" with scenarios {
  elm = with_every_section("Elm", ["01 Bills/a.pdf", "02 Pics/a.jpg"])
  oak = with_every_section("Oak", ["Financials/Invoices/Pics/a.jpg"])
    .filter(path => not path.starts_with("Oak/Photos/"))
  lines = """
    Elm
      move    02 Pics -> Photos  (spelling 100, parents +15, contents +15)
      move    01 Bills -> Financials/Invoices  (spelling 100, parents 0, contents +15)
    Oak
      move    Financials/Invoices/Pics -> Photos  (spelling 100, parents -15, contents +15)
    2 buildings: 0 already in shape, 3 folders to move, 0 sections to create, 0 folders waiting
    """
  with_buildings(reports_and_units_outline, elm + oak, () => {
    expect run_command("plan outline all") == CommandResult { stdout: "{lines}\n" }
  })
}

test "a merge keeps both of two files with one name" with scenarios {
  names: List<Text> = ["a.jpg", "a (2).jpg", "roof/b", ".git/HEAD"]
  with_buildings(
    reports_outline,
    names.flat_map(name => ["Oak/Photos/{name}", "Oak/Pics/{name}"]),
    () => {
      apply()
      expect files().size == 8 and not folders().has("Oak/Pics")
      expect read_file("all/Oak/Photos/a.jpg") == "Oak/Photos/a.jpg"
      expect read_file("all/Oak/Photos/a (3).jpg") == "Oak/Pics/a.jpg"
      expect read_file("all/Oak/Photos/roof/b (2)") == "Oak/Pics/roof/b"
      expect read_file("all/Oak/Photos/.git (2)/HEAD") == "Oak/Pics/.git/HEAD"
    },
  )
}

test "a folder that's merged into its parent leaves its namesake's files to it" with scenarios {
  // The answers about Ash and Elm disagree, so Oak's outer Bob is asked about, and its inner is
  // kept.
  earlier: List<Text> = ["Ash/Financials/Bob/a.jpg", "Elm/Financials/Bob/a.pdf"]
  names: List<Text> = ["Bob/a.pdf", "a.pdf", "b.jpg", "c.jpg", "d.jpg"]
  with_buildings(reports_outline, earlier + names.map(name => "Oak/Financials/Bob/{name}"), () => {
    apply("Photos\nk\nFinancials\n")
    expect read_file("all/Oak/Financials/a.pdf") == "Oak/Financials/Bob/a.pdf"
    expect read_file("all/Oak/Financials/Bob/a.pdf") == "Oak/Financials/Bob/Bob/a.pdf"
  })
}

test "on a disk that ignores case, a folder isn't merged with itself" with scenarios {
  with_buildings(reports_outline, [], () => {
    main_host().edit_disk(disk => disk.ignores_case = true)
    for path in ["photos/a.jpg", "financials/b.txt", "financials/Bills/c.pdf"] {
      write_file("all/Oak/{path}", path)
    }

    apply()
    expect files() == ["Oak/Financials/Invoices/c.pdf", "Oak/Financials/b.txt", "Oak/Photos/a.jpg"]
  })
}

test "a move doesn't carry off what another one brought" with scenarios {
  (ignores_case, budgets) = each((false, "Budgets"), (true, "budgets"))
  with_buildings(example_outline, [], () => {
    main_host().edit_disk(disk => disk.ignores_case = ignores_case)
    write_file("all/Oak/Pics/{budgets}/a.jpg", "")
    write_file("all/Oak/Photos/Budgets/b.xlsx", "")
    apply()
    expect files() == ["Oak/Financials/Budgets/b.xlsx", "Oak/Photos/{budgets}/a.jpg"]
  })
}

test "a link never leads a move into another building" with scenarios {
  with_buildings(reports_outline, fitting_building + ["Oak/Pics/a.jpg", "Oak/Bills/b.pdf"], () => {
    by_hand(all => {
      file_details.make_symlink_below(all, "Oak/Photos", "../Elm/Photos")
      file_details.make_symlink_below(all, "Oak/Financials", "../Elm/Financials")
      file_details.make_symlink_below(all, "Pine", "Elm/Photos")
    })

    before = files()
    result = run_command("apply outline all")
    expect result.exit_code == 1 and result.stdout.contains("Pine: skipped, since it's a link")
    expect files() == before
  })
}

test "a folder is held for the outline, another building or another apartment" with scenarios {
  paths = with_every_section("Oak", [
    "Building B/Bills/a.pdf",
    "Units/Unit 4/Lease/a.pdf",
    "Units/Unit 4/Apt 5 lease/a.pdf",
  ])

  lines = """
    Oak
      hold    Bills: the outline is in it
      hold    Building B: it may be another building's
      hold    Units/Unit 4/Apt 5 lease: it names one apartment, but is filed under another
    1 building: 0 already in shape, 0 folders moved, 0 sections created, 3 folders waiting
    """
  with_buildings(reports_and_units_outline, paths, () => {
    write_file("all/Oak/Bills/outline.txt", reports_and_units_outline)
    expect run_command("apply all/Oak/Bills/outline.txt all")
      == CommandResult { stdout: "{lines}\n" }
  })
}

test "an outline that's kept in a building stays where it is" with scenarios {
  (folder, held) = each(
    ("Bills", "Bills"),
    ("Bills/Old", "Bills"),
    ("Bills/.config/reshape", "Bills"),
    ("Repairs/Reports", "Repairs"),
    ("Misc/Bills", "Misc/Bills"),
    ("Zork", "Zork"),
  )
  with_buildings(reports_outline, ["Oak/Pics/a.jpg"], () => {
    path = "all/Oak/{folder}/outline.txt"
    write_file(path, reports_outline)
    result = run_command("apply {path} all", input: "Photos\n")
    expect result.exit_code == 0
      and result.stdout.contains("hold    {held}: the outline is in it\n")
    expect read_file(path) == reports_outline and files().has("Oak/Photos/a.jpg")
  })
}

test "an outline that's in no move's way holds no folder" with scenarios {
  with_buildings(reports_outline, ["Oak/Pics/a.jpg"], () => {
    path = "all/{each("", "Oak/", "Oak/Photos/")}outline.txt"
    write_file(path, reports_outline)
    expect run_command("apply {path} all").stdout.ends_with(" 0 folders waiting\n")
    expect read_file(path) == reports_outline and files().has("Oak/Photos/a.jpg")
  })
}

test "apply leaves each file where plan said, with saved answers or without" (seed: u64)
    with scenarios {
  set_time_limit(120s)
  var rng = random.new(seed)
  paths = crowded_buildings(edit rng)
  with_buildings(example_outline, paths, () => {
    if rng.chance(0.5) { answer_elsewhere(paths, drawn_replies(edit rng, 30)) }
    promised = Printout(run_command("plan outline all").stdout)
    apply_unattended()
    found = whereabouts()
    for path in paths { expect found.get(path) == promised.destination_of(path) }
  })
}

test "whatever is answered, every file stays with its building and its numbers" (
  drawing: Drawing,
  replies: List<Typed>,
) with scenarios {
  set_time_limit(120s)
  if drawing.is_empty() { return }
  paths = drawing.map(each => each.path())
  with_buildings(example_outline, paths, () => {
    apply(replies.map(each => "{each.text}\n").join(""))
    expect_every_file_is_home(paths)
  })
}

fn expect_one_run_does_all_it_can() {
  planned = Printout(run_command("plan outline all").stdout)
  apply_unattended()
  for was, now in whereabouts() {
    if planned.is_waiting(was) { expect now == was }
  }

  before = change_count()
  apply_unattended()
  expect change_count() == before
}

test "with no answers, waiting folders stay put and a second run changes nothing" (drawing: Drawing)
    with scenarios {
  set_time_limit(120s)
  if drawing.is_empty() { return }
  paths = drawing.map(each => each.path())
  with_buildings(example_outline, paths, () => expect_one_run_does_all_it_can())
}

test "for every name inside every other, waiting folders stay put and one run does it all"
    with scenarios {
  set_time_limit(120s)
  outer = each(Label.all).text
  paths = Label.all.flat_map(inner => {
    ["pdf", "jpg", "pdf xls"].flat_map(kinds => {
      kinds.words().map(kind => "{inner.name} {kinds}/{outer}/{inner.text}/file.{kind}")
    })
  })

  with_buildings(example_outline, paths, () => { expect_one_run_does_all_it_can() })
}
