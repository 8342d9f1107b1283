// The command line, and the runs that are refused. src/scenes has the other tests of the real main.
import file_details
import random
import server/scenarios { CommandResult, read_file, run_command, write_file }
import ./testing/commands { apply, expect_plan }
import ./testing/fixtures { reports_outline, units_outline }
import ./testing/machine { by_hand, change_count, files, first_record, with_buildings }

test "a run that can't begin exits with 2" with scenarios {
  with_buildings(reports_outline, ["Oak/a.txt"], () => {
    write_file("bad", "Photos\nphoto")
    expect run_command("apply bad all") == CommandResult {
      exit_code: 2,
      stderr: "reshape: line 2 of the outline: another section here has the same name\n",
    }

    expect run_command("apply outline nowhere")
      == CommandResult { exit_code: 2, stderr: "reshape: nowhere: no such file or folder\n" }
    expect run_command("apply outline").exit_code == 2
  })
}

test "an outline that names one apartment is refused, with its line" with scenarios {
  with_buildings("Photos\nUnits\n  Unit 1\n", ["Oak/Pics/a.jpg"], () => {
    result = run_command("apply outline all")
    expect result.exit_code == 2 and result.stdout == "" and result.stderr.contains("line 3")
  })
}

test "damaged answers stop the run before it changes anything" with scenarios {
  with_buildings(reports_outline, ["Oak/Pics/a.jpg", "reshape-answers.jsonl"], () => {
    expect run_command("apply outline all") == CommandResult {
      exit_code: 2,
      stderr: "reshape: line 1 of reshape-answers.jsonl isn't an answer\n",
    }

    expect files().has("Oak/Pics/a.jpg")
  })
}

test "an undo that can't begin exits with 2, and changes nothing" with scenarios {
  with_buildings(reports_outline, ["Oak/Pics/a.jpg", ".hidden/b", "loose"], () => {
    apply()
    write_file(first_record, (read_file(first_record) else "").replace("a.jpg", "b.jpg"))
    before = change_count()
    for name in ["Elm", "Oak/Photos", ".", ".hidden", "loose"] {
      expect run_command("undo --building {name} all")
        == CommandResult { exit_code: 2, stderr: "reshape: {name} isn't a building\n" }
    }

    expect run_command("undo all")
      == CommandResult { exit_code: 2, stderr: "reshape: the record .reshape-run-1 is damaged\n" }
    expect change_count() == before
  })
}

test "undo refuses a file that's only named as a record" with scenarios {
  with_buildings(reports_outline, ["Oak/Photos/a.jpg"], () => {
    write_file(first_record, "not a record\n")
    result = run_command("undo all")
    expect result.exit_code == 2 and result.stdout == "" and result.stderr.contains("damaged")
  })
}

test "undo is a command like the others, in the help and in mistakes" with scenarios {
  with_buildings(reports_outline, ["Oak/a.txt"], () => {
    help = run_command("--help")
    expect help.exit_code == 0 and help.stdout.contains("\n  undo BUILDINGS ")
    expect run_command("undo --help").stdout
      .starts_with("usage: reshape undo [options] BUILDINGS\n")
    for (line, mistake) in [
      ("", "a command is needed"),
      ("redo all", "unknown command redo"),
      ("undo", "too few arguments for BUILDINGS: expected 1"),
      ("apply --plan outline all", "unknown option --plan"),
      ("--plan apply outline all", "unknown option --plan"),
      ("apply --building Oak outline all", "unknown option --building"),
    ] {
      expect run_command(line)
        == CommandResult { exit_code: 2, stderr: "reshape: {mistake} (see --help)\n" }
    }
  })
}

test "undo takes a folder that's named like a command, with options on either side" with scenarios {
  name = each("plan", "apply", "undo", "help")
  with_buildings(reports_outline, [], () => {
    write_file("{name}/plan/Pics/a.jpg", "")
    expect run_command("apply outline {name}").exit_code == 0
    expect run_command("undo {name} --plan").stdout.contains(" 1 file to put back")
    expect run_command("undo --building plan -- {name}").stdout.contains(" 1 file put back")
  })
}

fn expect_refused_as_one_building() {
  before = change_count()
  for command in ["plan", "apply"] {
    result = run_command("{command} outline all")
    expect result.exit_code == 2 and result.stdout == ""
    expect result.stderr.contains("looks like one building")
  }

  expect change_count() == before
}

test "one building's folder is refused in place of the folder of all buildings" with scenarios {
  with_buildings(units_outline, ["Units/Unit 4/Lease/a.pdf", "pics/a.jpg", "Vendors/a.pdf"], () => {
    expect_refused_as_one_building()
  })
}

test "one of the buildings may be named like a section" with scenarios {
  paths: List<Text> = [
    "Apartments/Insurance/a.pdf",
    "Apartments/Photos/a.jpg",
    "Apartments/Units/list.txt",
    "Oak/Insurance/a.pdf",
    "Oak/Photos/a.jpg",
    "Oak/Units/list.txt",
  ]

  expect_plan(paths, """
    2 buildings: 2 already in shape, 0 folders to move, 0 sections to create, 0 folders waiting
    """)
}

test "a run is refused just if two or more buildings, and over half, are named as sections" (
  seed: u64,
) with scenarios {
  set_time_limit(120s)
  var rng = random.new(seed)
  sections = rng.sample(["Photos", "PICS", "finances", "Reports", "lease", "Bills"], rng.below(5))
  others = rng.sample(["Oak", "Photo", "Old pics", "Finaces", "Unit 4"], rng.below(5))
  paths = (sections + others).map(name => "{name}/a.pdf") + [".hidden/a", "Maintenance", "notes"]
  with_buildings(reports_outline, paths, () => {
    by_hand(all => file_details.make_symlink_below(all, "Repairs", ".hidden"))
    if sections.size >= 2 and sections.size > others.size {
      expect_refused_as_one_building()
    } else {
      expect run_command("plan outline all").exit_code == 0
    }

    expect run_command("undo all") == CommandResult { stdout: "Nothing to undo\n" }
  })
}
