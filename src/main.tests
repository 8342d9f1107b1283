// These tests run the real main on a simulated machine.
import file_details
import io
import server/scenarios { CommandResult, main_host, read_file, run_command, write_file }

const small_outline = """
  Financials = finances
    Invoices = bills [documents]
    Reports
  Maintenance = repairs
    Reports
  Photos = pics [pictures]
  Unit \{number}
    Lease [documents]
  """

// Runs a scene in which the folder "all" has these files. Each holds its own first path.
fn with_buildings(paths: [Text], scene: fn()) {
  scenarios.run(main, autostart: false, files: [("outline", small_outline)], () => {
    for path in paths { write_file("all/{path}", path) }
    scene()
  })
}

fn listing() -> List<io.WalkEntry> {
  main_host().run_function(() => io.walk("all", _ => true) catch e { panic("{e}") })
}

fn folders() -> List<Text> {
  listing().filter(entry => entry.stat.kind == :folder).map(entry => entry.name)
}

fn files() -> List<Text> {
  listing().filter(entry => entry.stat.kind == :file).map(entry => entry.name)
}

fn change_count() -> Int { main_host().edit_disk(disk => disk.changes_tried) }

const fitting_building: List<Text> = [
  "Elm/Financials/Invoices/a.pdf",
  "Elm/Financials/Reports/b.pdf",
  "Elm/Maintenance/Reports/c.pdf",
  "Elm/Photos/Bills/d.pdf",
  "Elm/Unit 1/Lease/e.pdf",
  "Elm/.git/config",
  "Elm/loose.txt",
]

test "missing sections are created" with scenarios {
  with_buildings(["Oak/Financials/Reports/a.pdf", "Oak/Photos/b.jpg"], () => {
    expect run_command("apply outline all").stdout == """
      Oak
        create  Financials/Invoices
        create  Maintenance
        create  Maintenance/Reports
      1 building: 0 already in shape, 0 folders moved, 3 sections created, 0 folders waiting

      """
    expect folders().has("Oak/Financials/Invoices") and folders().has("Oak/Maintenance/Reports")
  })
}

test "a building that fits isn't touched" with scenarios {
  with_buildings(fitting_building, () => {
    before = change_count()
    expect run_command("apply outline all").stdout.starts_with("1 building: 1 already in shape")
    expect change_count() == before
  })
}

test "a plan changes nothing" with scenarios {
  with_buildings(["Oak/Pics/a.jpg"], () => {
    before = change_count()
    expect run_command("plan outline all").stdout.contains("  create  Maintenance\n")
    expect change_count() == before
  })
}

test "a file in a section's way is reported, and the rest is done" with scenarios {
  with_buildings(["Elm/Photos", "Oak/a.txt"], () => {
    result = run_command("apply outline all")
    expect result.exit_code == 1 and result.stderr.starts_with("reshape: all/Elm/Photos: ")
    expect folders().has("Elm/Maintenance") and folders().has("Oak/Photos")
  })
}

test "a run that can't begin exits with 2" with scenarios {
  with_buildings(["Oak/a.txt"], () => {
    write_file("bad", "Photos\nphoto")
    expect run_command("apply bad all") == CommandResult {
      exit_code: 2,
      stderr: "reshape: line 2 of the outline: another section here has the same name\n",
    }

    expect run_command("apply outline nowhere")
      == CommandResult { exit_code: 2, stderr: "reshape: nowhere: no such file or folder\n" }
    expect run_command("apply outline").exit_code == 2
  })
}

test "confident matches move, and a tie stays put" with scenarios {
  with_buildings(
    ["Oak/Finances/Bills/a.pdf", "Oak/Finances/b.txt", "Oak/Misc/Pics/c.jpg", "Oak/Reports/d.pdf"],
    () => {
      planned = run_command("plan outline all").stdout
      done = run_command("apply outline all").stdout
      expect done == """
        Oak
          move    Finances -> Financials  (spelling 100, parents +15, contents +15)
          move    Misc/Pics -> Photos  (spelling 100, parents +15, contents +15)
          move    Finances/Bills -> Financials/Invoices  (spelling 100, parents +15, contents +15)
          create  Financials/Reports
          create  Maintenance
          create  Maintenance/Reports
          ask     Reports: Financials/Reports or Maintenance/Reports?
        1 building: 0 already in shape, 3 folders moved, 3 sections created, 1 folder waiting

        """
      expect planned == done.replace(" moved", " to move").replace(" created", " to create")
      expect files() == [
        "Oak/Financials/Invoices/a.pdf", "Oak/Financials/b.txt", "Oak/Photos/c.jpg",
        "Oak/Reports/d.pdf",
      ]
      expect not folders().has("Oak/Finances") and not folders().has("Oak/Misc")
    },
  )
}

test "a merge keeps both of two files with one name" with scenarios {
  names: List<Text> = ["a.jpg", "a (2).jpg", "roof/b", ".git/HEAD"]
  with_buildings(names.flat_map(name => ["Oak/Photos/{name}", "Oak/Pics/{name}"]), () => {
    expect run_command("apply outline all").exit_code == 0
    expect files().size == 8 and not folders().has("Oak/Pics")
    expect read_file("all/Oak/Photos/a.jpg") == "Oak/Photos/a.jpg"
    expect read_file("all/Oak/Photos/a (3).jpg") == "Oak/Pics/a.jpg"
    expect read_file("all/Oak/Photos/roof/b (2)") == "Oak/Pics/roof/b"
    expect read_file("all/Oak/Photos/.git (2)/HEAD") == "Oak/Pics/.git/HEAD"
  })
}

test "a link never leads a move into another building" with scenarios {
  with_buildings(fitting_building + ["Oak/Pics/a.jpg", "Oak/Bills/b.pdf"], () => {
    main_host().run_function(() => {
      file_details.make_symlink("../Elm/Photos", "all/Oak/Photos") catch e { panic("{e}") }
      file_details.make_symlink("../Elm/Financials", "all/Oak/Financials") catch e { panic("{e}") }
      file_details.make_symlink("Elm/Photos", "all/Pine") catch e { panic("{e}") }
    })

    before = files()
    result = run_command("apply outline all")
    expect result.exit_code == 1 and result.stdout.contains("Pine: skipped, since it's a link")
    expect files() == before
  })
}

test "on a disk that ignores case, a folder isn't merged with itself" with scenarios {
  with_buildings([], () => {
    main_host().edit_disk(disk => disk.ignores_case = true)
    for path in ["photos/a.jpg", "financials/b.txt", "financials/Bills/c.pdf"] {
      write_file("all/Oak/{path}", path)
    }

    expect run_command("apply outline all").exit_code == 0
    expect files() == ["Oak/Financials/Invoices/c.pdf", "Oak/Financials/b.txt", "Oak/Photos/a.jpg"]
  })
}
