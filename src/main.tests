// These tests run the real main on a simulated machine.
import file_details
import io
import server/scenarios { CommandResult, main_host, read_file, run_command, write_file }

const small_outline = """
  Financials = finances
    Invoices = bills [documents]
    Reports
  Maintenance = repairs
    Reports
  Photos = pics [pictures]
  Unit \{number}
    Lease [documents]
  """

// Runs a scene in which the folder "all" has these files. Each holds its own first path.
fn with_buildings(paths: [Text], scene: fn()) {
  scenarios.run(main, autostart: false, files: [("outline", small_outline)], () => {
    for path in paths { write_file("all/{path}", path) }
    scene()
  })
}

fn listing() -> List<io.WalkEntry> {
  main_host().run_function(() => io.walk("all", _ => true) catch e { panic("{e}") })
}

fn folders() -> List<Text> {
  listing().filter(entry => entry.stat.kind == :folder).map(entry => entry.name)
}

fn files() -> List<Text> {
  listing().filter(entry => entry.stat.kind == :file).map(entry => entry.name)
}

fn change_count() -> Int { main_host().edit_disk(disk => disk.changes_tried) }

const fitting_building: List<Text> = [
  "Elm/Financials/Invoices/a.pdf",
  "Elm/Financials/Reports/b.pdf",
  "Elm/Maintenance/Reports/c.pdf",
  "Elm/Photos/Bills/d.pdf",
  "Elm/Unit 1/Lease/e.pdf",
  "Elm/.git/config",
  "Elm/loose.txt",
]

test "missing sections are created" with scenarios {
  with_buildings(["Oak/Financials/Reports/a.pdf", "Oak/Photos/b.jpg"], () => {
    expect run_command("apply outline all").stdout == """
      Oak
        create  Financials/Invoices
        create  Maintenance
        create  Maintenance/Reports
      1 building: 0 already in shape, 0 folders moved, 3 sections created, 0 folders waiting

      """
    expect folders().has("Oak/Financials/Invoices") and folders().has("Oak/Maintenance/Reports")
  })
}

test "a building that fits isn't touched" with scenarios {
  with_buildings(fitting_building, () => {
    before = change_count()
    expect run_command("apply outline all").stdout.starts_with("1 building: 1 already in shape")
    expect change_count() == before
  })
}

test "a plan changes nothing" with scenarios {
  with_buildings(["Oak/Pics/a.jpg"], () => {
    before = change_count()
    expect run_command("plan outline all").stdout.contains("  create  Maintenance\n")
    expect change_count() == before
  })
}

test "a file in a section's way is reported, and the rest is done" with scenarios {
  with_buildings(["Elm/Photos", "Oak/a.txt"], () => {
    result = run_command("apply outline all")
    expect result.exit_code == 1 and result.stderr.starts_with("reshape: all/Elm/Photos: ")
    expect folders().has("Elm/Maintenance") and folders().has("Oak/Photos")
  })
}

test "a run that can't begin exits with 2" with scenarios {
  with_buildings(["Oak/a.txt"], () => {
    write_file("bad", "Photos\nphoto")
    expect run_command("apply bad all") == CommandResult {
      exit_code: 2,
      stderr: "reshape: line 2 of the outline: another section here has the same name\n",
    }

    expect run_command("apply outline nowhere")
      == CommandResult { exit_code: 2, stderr: "reshape: nowhere: no such file or folder\n" }
    expect run_command("apply outline").exit_code == 2
  })
}

test "confident matches move, and a tie stays put" with scenarios {
  with_buildings(
    ["Oak/Finances/Bills/a.pdf", "Oak/Finances/b.txt", "Oak/Misc/Pics/c.jpg", "Oak/Reports/d.pdf"],
    () => {
      planned = run_command("plan outline all").stdout
      done = run_command("apply --no-questions outline all").stdout
      expect done == """
        Oak
          move    Finances -> Financials  (spelling 100, parents +15, contents +15)
          move    Misc/Pics -> Photos  (spelling 100, parents +15, contents +15)
          move    Finances/Bills -> Financials/Invoices  (spelling 100, parents +15, contents +15)
          create  Financials/Reports
          create  Maintenance
          create  Maintenance/Reports
          ask     Reports: Financials/Reports or Maintenance/Reports?
        1 building: 0 already in shape, 3 folders moved, 3 sections created, 1 folder waiting

        """
      expect planned == done.replace(" moved", " to move").replace(" created", " to create")
      expect files() == [
        "Oak/Financials/Invoices/a.pdf", "Oak/Financials/b.txt", "Oak/Photos/c.jpg",
        "Oak/Reports/d.pdf",
      ]
      expect not folders().has("Oak/Finances") and not folders().has("Oak/Misc")
    },
  )
}

test "a merge keeps both of two files with one name" with scenarios {
  names: List<Text> = ["a.jpg", "a (2).jpg", "roof/b", ".git/HEAD"]
  with_buildings(names.flat_map(name => ["Oak/Photos/{name}", "Oak/Pics/{name}"]), () => {
    expect run_command("apply outline all").exit_code == 0
    expect files().size == 8 and not folders().has("Oak/Pics")
    expect read_file("all/Oak/Photos/a.jpg") == "Oak/Photos/a.jpg"
    expect read_file("all/Oak/Photos/a (3).jpg") == "Oak/Pics/a.jpg"
    expect read_file("all/Oak/Photos/roof/b (2)") == "Oak/Pics/roof/b"
    expect read_file("all/Oak/Photos/.git (2)/HEAD") == "Oak/Pics/.git/HEAD"
  })
}

test "a link never leads a move into another building" with scenarios {
  with_buildings(fitting_building + ["Oak/Pics/a.jpg", "Oak/Bills/b.pdf"], () => {
    main_host().run_function(() => {
      file_details.make_symlink("../Elm/Photos", "all/Oak/Photos") catch e { panic("{e}") }
      file_details.make_symlink("../Elm/Financials", "all/Oak/Financials") catch e { panic("{e}") }
      file_details.make_symlink("Elm/Photos", "all/Pine") catch e { panic("{e}") }
    })

    before = files()
    result = run_command("apply outline all")
    expect result.exit_code == 1 and result.stdout.contains("Pine: skipped, since it's a link")
    expect files() == before
  })
}

test "on a disk that ignores case, a folder isn't merged with itself" with scenarios {
  with_buildings([], () => {
    main_host().edit_disk(disk => disk.ignores_case = true)
    for path in ["photos/a.jpg", "financials/b.txt", "financials/Bills/c.pdf"] {
      write_file("all/Oak/{path}", path)
    }

    expect run_command("apply outline all").exit_code == 0
    expect files() == ["Oak/Financials/Invoices/c.pdf", "Oak/Financials/b.txt", "Oak/Photos/a.jpg"]
  })
}

fn question_count(output: Str) -> Int { output.count("Where does ") }

test "one answer serves the remaining buildings, and later runs" with scenarios {
  with_buildings(["Elm/Reports/a.pdf", "Oak/Reprots/b.pdf"], () => {
    output = run_command("apply outline all", input: "2\n").stdout
    expect question_count(output) == 1
    expect output.starts_with("""
      Elm
        Where does Reports belong? It holds a.pdf.
            1) Financials/Reports  (score 100)
            2) Maintenance/Reports  (score 100)
      """)

    write_file("all/Pine/reports/c.pdf", "")
    expect question_count(run_command("apply outline all").stdout) == 0
    expect files() == [
      "Elm/Maintenance/Reports/a.pdf", "Oak/Maintenance/Reports/b.pdf",
      "Pine/Maintenance/Reports/c.pdf", "reshape-answers.jsonl",
    ]
  })
}

test "each kind of reply does what the menu says" with scenarios {
  (typed, expected) = each(
    ("1", "Financials/Reports/Pics/a.jpg"),
    ("In 1", "Financials/Reports/Reports/Pics/a.jpg"),
    ("photos", "Photos/Pics/a.jpg"),
    ("o", "Photos/a.jpg"),
    ("k", "Reports/Pics/a.jpg"),
    ("", "Reports/Pics/a.jpg"),
    ("0\n99\nin\n-9223372036854775808\nUnit 4\n?\n2", "Maintenance/Reports/Pics/a.jpg"),
  )
  with_buildings(["Oak/Reports/Pics/a.jpg"], () => {
    expect run_command("apply outline all", input: "{typed}\n").exit_code == 0
    expect files().has("Oak/{expected}")
    expect question_count(run_command("apply outline all").stdout)
      == if typed == "" { 1 } else { 0 }
  })
}

test "after a quit or the end of the input, the confident moves still happen" with scenarios {
  with_buildings(["Elm/Reports/a.pdf", "Oak/Pics/b.jpg", "Oak/Reports/c.pdf"], () => {
    output = run_command("apply outline all", input: each("q\n1\n", "")).stdout
    expect question_count(output) == 1 and output.ends_with("2 folders waiting\n")
    expect files() == ["Elm/Reports/a.pdf", "Oak/Photos/b.jpg", "Oak/Reports/c.pdf"]
  })
}

test "the loose files that moves leave behind are asked about in the same run" with scenarios {
  with_buildings(["Oak/Misc/Pics/a.jpg", "Oak/Misc/b.txt"], () => {
    expect run_command("apply outline all", input: "o\nfinancials\n").stdout
      .contains("can't be done")
    expect files().has("Oak/Financials/b.txt") and files().has("Oak/Photos/a.jpg")
  })
}

test "no answer can send a folder to another apartment" with scenarios {
  with_buildings(
    ["Oak/Apt 4 Smith/a.pdf", "Oak/Unit 5/Lease/b.pdf", "Oak/Unit 5/Apt 6/c.pdf"],
    () => {
      output = run_command("apply outline all", input: "Unit 5/Lease\nUnit 4/Lease\n").stdout
      expect output.contains("That isn't one of the choices.")
      expect output.contains(
        "hold    Unit 5/Apt 6: it names one apartment, but is filed under another"
      )
      expect files().has("Oak/Unit 4/Lease/a.pdf") and files().has("Oak/Unit 5/Apt 6/c.pdf")
    },
  )
}

test "damaged answers stop the run before it changes anything" with scenarios {
  with_buildings(["Oak/Pics/a.jpg", "reshape-answers.jsonl"], () => {
    expect run_command("apply outline all") == CommandResult {
      exit_code: 2,
      stderr: "reshape: line 1 of reshape-answers.jsonl isn't an answer\n",
    }

    expect files().has("Oak/Pics/a.jpg")
  })
}
