// These tests run the real main on a simulated machine.
import io
import server/scenarios { CommandResult, main_host, run_command, write_file }

const small_outline = """
  Financials = finances
    Invoices = bills [documents]
    Reports
  Maintenance = repairs
    Reports
  Photos = pics [pictures]
  Unit \{number}
    Lease [documents]
  """

// Runs a scene in which the folder "all" has these files. Each holds its own first path.
fn with_buildings(paths: [Text], scene: fn()) {
  scenarios.run(main, autostart: false, files: [("outline", small_outline)], () => {
    for path in paths { write_file("all/{path}", path) }
    scene()
  })
}

fn listing() -> List<io.WalkEntry> {
  main_host().run_function(() => io.walk("all", _ => true) catch e { panic("{e}") })
}

fn folders() -> List<Text> {
  listing().filter(entry => entry.stat.kind == :folder).map(entry => entry.name)
}

fn change_count() -> Int { main_host().edit_disk(disk => disk.changes_tried) }

const fitting_building: List<Text> = [
  "Elm/Financials/Invoices/a.pdf",
  "Elm/Financials/Reports/b.pdf",
  "Elm/Maintenance/Reports/c.pdf",
  "Elm/Photos/Bills/d.pdf",
  "Elm/Unit 1/Lease/e.pdf",
  "Elm/.git/config",
  "Elm/loose.txt",
]

test "missing sections are created" with scenarios {
  with_buildings(["Oak/Financials/Reports/a.pdf", "Oak/Photos/b.jpg"], () => {
    expect run_command("apply outline all").stdout == """
      Oak
        create  Financials/Invoices
        create  Maintenance
        create  Maintenance/Reports
      1 building: 0 already in shape, 3 sections created

      """
    expect folders().has("Oak/Financials/Invoices") and folders().has("Oak/Maintenance/Reports")
  })
}

test "a building that fits isn't touched" with scenarios {
  with_buildings(fitting_building, () => {
    before = change_count()
    expect run_command("apply outline all").stdout.starts_with("1 building: 1 already in shape")
    expect change_count() == before
  })
}

test "a plan changes nothing" with scenarios {
  with_buildings(["Oak/Pics/a.jpg"], () => {
    before = change_count()
    expect run_command("plan outline all").stdout.contains("  create  Maintenance\n")
    expect change_count() == before
  })
}

test "a file in a section's way is reported, and the rest is done" with scenarios {
  with_buildings(["Elm/Photos", "Oak/a.txt"], () => {
    result = run_command("apply outline all")
    expect result.exit_code == 1 and result.stderr.starts_with("reshape: all/Elm/Photos: ")
    expect folders().has("Elm/Maintenance") and folders().has("Oak/Photos")
  })
}

test "a run that can't begin exits with 2" with scenarios {
  with_buildings(["Oak/a.txt"], () => {
    write_file("bad", "Photos\nphoto")
    expect run_command("apply bad all") == CommandResult {
      exit_code: 2,
      stderr: "reshape: line 2 of the outline: another section here has the same name\n",
    }

    expect run_command("apply outline nowhere")
      == CommandResult { exit_code: 2, stderr: "reshape: nowhere: no such file or folder\n" }
    expect run_command("apply outline").exit_code == 2
  })
}
