// `apply` opens no file to more people. undoing.tests has the same for `undo`.
import file_details
import random
import server/scenarios { main_host, read_file, run_command, write_file }
import /src/testing/commands { answer_elsewhere, apply }
import /src/testing/drawn_buildings { crowded_buildings, drawn_replies }
import /src/testing/drawn_permissions { Permissions }
import /src/testing/fixtures { example_outline, reports_outline }
import /src/testing/machine {
  by_hand, files, first_record, folders, permissions, set_access, set_drawn_access, whereabouts,
  with_buildings, with_modes,
}
import /src/testing/printouts { Printout }

// Both commands hold just these folders, and so does a later run.
fn expect_held(held: [Text]) {
  for command in ["plan", "apply", "apply"] {
    result = run_command("{command} outline all")
    expect result.exit_code == 0 and Printout(result.stdout).held_as_private() == held
    expect result.stdout.ends_with(" {held.size.with_noun("folder", "folders")} waiting\n")
  }
}

// `before` is from when each file was at the path that it holds.
fn expect_no_file_is_more_open(before: Map<Text, Permissions>) {
  after = permissions()
  var opened = List<Text>()
  for now in files().filter(path => path.has('/')) {
    was = read_file("all/{now}") else panic("{now} is listed")
    had = drawn_permissions.audiences(was, before)
    has = drawn_permissions.audiences(now, after)
    if not drawn_permissions.is_as_private(had, has) {
      opened.push("{was} {had} is at {now} {has}")
    }
  }

  expect opened == []
}

// Only the new Financials, which takes over from Finances, keeps the bill private.
fn expect_privacy_outlasts(mode: Int, cut_short: fn()) {
  with_buildings(
    reports_outline,
    ["Oak/Finances/Bills/a.pdf", "Oak/Finances/b.txt", "Oak/Pics/c.jpg"],
    () => {
      set_access("Oak/Finances", mode, user: 1, group: 1)
      set_access("Oak/Pics", mode, user: 1, group: 1)
      by_hand(all => all.sync_tree())
      before = permissions()
      cut_short()
      expect_no_file_is_more_open(before)
      apply()
      expect_no_file_is_more_open(before)
    },
  )
}

test "a folder isn't taken out of a private parent, or merged into an open folder" with scenarios {
  paths: List<Text> = ["Oak/Insurance/a.pdf", "Oak/Leases/Apt 4/b.pdf", "Oak/Policies/c.pdf"]
  with_buildings(example_outline, paths, () => {
    set_access("Oak/Leases", 0o700)
    set_access("Oak/Policies", 0o700)
    expect_held(["Leases/Apt 4", "Policies"])
    expect files() == paths
  })
}

test "a folder that's private itself leaves a parent of the same owner" with scenarios {
  with_modes(["Leases/Apt 4/a.pdf", "Leases/Apt 5/b.pdf"], [("Leases", 0o700)], () => {
    set_access("Oak/Leases/Apt 4", 0o700)
    set_access("Oak/Leases/Apt 5", 0o700, user: 1)
    expect_held(["Leases/Apt 5"])
    expect files() == ["Oak/Leases/Apt 5/b.pdf", "Oak/Units/Unit 4/Lease/a.pdf"]
    expect permissions()["Oak/Units/Unit 4/Lease"].mode == 0o700
  })
}

test "a private folder becomes a new section" with scenarios {
  with_modes(["Policies/a.pdf"], [("Policies", 0o700)], () => {
    expect_held([])
    expect files() == ["Oak/Insurance/a.pdf"] and permissions()["Oak/Insurance"].mode == 0o700
  })
}

test "a group's folder merges where that group, or any one owner, keeps others out" with scenarios {
  (keeper, mode, group) = (each("Oak", "Oak/Insurance"), each(0o770, 0o700), each(0, 1))
  with_modes(["Insurance/a.pdf", "Policies/b.pdf"], [("Policies", 0o770)], () => {
    set_access(keeper, mode, user: 1, group: group)
    before = permissions()
    is_other_group = mode == 0o770 and group == 1
    expect_held(if is_other_group { ["Policies"] } else { [] })
    expect files().has("Oak/Insurance/b.pdf") != is_other_group
    after = permissions()
    expect after["Oak"] == before["Oak"] and after["Oak/Insurance"] == before["Oak/Insurance"]
  })
}

test "the first of two folders that become one new section sets its permissions" with scenarios {
  (private, held) = each(("Pics", List<Text>()), ("Pictures", ["Pictures"]))
  with_modes(["Pics/a.jpg", "Pictures/b.jpg"], [(private, 0o700)], () => {
    expect_held(held)
    expect files().has("Oak/Photos/a.jpg") and files().has("Oak/Photos/b.jpg") == held.is_empty()
  })
}

test "a folder follows a later one into a section that the later one makes private" with scenarios {
  modes: List<(Text, Int)> = [("Misc", 0o700), ("Policies", 0o700)]
  with_modes(["Misc/Insurance/a.pdf", "Policies/b.pdf"], modes, () => {
    expect_held([])
    expect files() == ["Oak/Insurance/a.pdf", "Oak/Insurance/b.pdf"]
    expect permissions()["Oak/Insurance"].mode == 0o700
  })
}

test "a folder is held whole, though just one subfolder would be opened" with scenarios {
  paths: List<Text> = ["Insurance/Claims/a.pdf", "Policies/Claims/b.pdf", "Policies/c.pdf"]
  with_modes(paths, [("Policies/Claims", 0o700)], () => {
    expect_held(["Policies"])
    expect files() == paths.map(path => "Oak/{path}")
  })
}

test "a held folder keeps even a subfolder that could have moved" with scenarios {
  paths: List<Text> = ["Finances/Bills/a.pdf", "Finances/b.txt", "Financials/c.txt"]
  with_modes(paths, [("Finances", 0o700), ("Finances/Bills", 0o700)], () => {
    expect_held(["Finances"])
    expect files() == paths.map(path => "Oak/{path}")
  })
}

test "a folder in a private Misc is held, and Misc isn't asked about" with scenarios {
  with_modes(["Misc/Pics/a.jpg"], [("Misc", 0o700)], () => expect_held(["Misc/Pics"]))
}

test "a folder that's only recognized by its contents is held, and not asked about" with scenarios {
  with_modes(["Misc/Roof photos/a.jpg"], [("Misc", 0o700)], () => expect_held(["Misc/Roof photos"]))
}

test "a folder that would come out of a lowest-level section is held whole" with scenarios {
  (private, path) = each(
    ("Insurance", "Insurance/Finances/a.xlsx"),
    ("Insurance/Finances/Misc", "Insurance/Finances/Misc/Budgets/a.xlsx"),
  )

  with_modes([path], [(private, 0o700)], () => {
    for command in ["plan", "apply"] {
      output = run_command("{command} outline all").stdout
      expect Printout(output).held_as_private() == ["Insurance/Finances"]
        and output.ends_with(" 1 folder waiting\n")
    }

    expect run_command("apply outline all").exit_code == 0 and files() == ["Oak/{path}"]
  })
}

test "neither an answer nor a hint opens a folder to more people" with scenarios {
  paths: List<Text> = ["Elm/Insurance/a", "Elm/Zork/b", "Oak/Insurance/c", "Oak/Zork/d"]
  with_buildings(example_outline, paths, () => {
    set_access("Elm/Zork", 0o700)
    set_access("Oak/Zork", 0o700)
    expect Printout(run_command("apply outline all", input: "Insurance\n").stdout).held_as_private()
      == ["Zork", "Zork"]
    expect files().filter(path => path.has('/')) == paths
  })
}

test "a private folder with no files has nothing to open" with scenarios {
  with_modes(["Photos/a.jpg"], [], () => {
    by_hand(all => all.make_folders("Oak/Pics/Roof"))
    set_access("Oak/Pics", 0o700)
    expect_held([])
    expect folders().has("Oak/Photos/Roof")
  })
}

test "a hold is released by closing the new place, or by opening the old one" with scenarios {
  (folder, mode) = each(("Oak/Insurance", 0o700), ("Oak", 0o700), ("Oak/Policies", 0o755))
  with_modes(["Insurance/a.pdf", "Policies/b.pdf"], [("Policies", 0o700)], () => {
    expect_held(["Policies"])
    set_access(folder, mode)
    expect_held([])
    expect files() == ["Oak/Insurance/a.pdf", "Oak/Insurance/b.pdf"]
  })
}

test "whatever the permissions and the answers, no run opens a file to more people" (seed: u64)
    with scenarios {
  set_time_limit(120s)
  var rng = random.new(seed)
  paths = crowded_buildings(edit rng)
  with_buildings(example_outline, paths, () => {
    if rng.chance(0.5) { answer_elsewhere(paths, drawn_replies(edit rng, 30)) }
    set_drawn_access(edit rng)
    before = permissions()

    promised = Printout(run_command("plan outline all").stdout)
    done = run_command("apply --no-questions outline all")
    expect done.exit_code == 0
      and Printout(done.stdout).held_as_private() == promised.held_as_private()
    expect_no_file_is_more_open(before)
    found = whereabouts()
    for path in paths { expect found.get(path) == promised.destination_of(path) }

    apply(drawn_replies(edit rng, 10))
    expect_no_file_is_more_open(before)
  })
}

test "neither a run that's cut short nor the next one opens a file to more people" with scenarios {
  set_time_limit(120s)
  expect_privacy_outlasts(each(0o700, 0o750), () => {
    simulate(() => { _ = run_command("apply outline all") })
  })
}

test "a power cut after some syncs have failed opens no file to more people" with scenarios {
  faults = "random_fault(step, 1), random_fault(step, 2), order(3424475648), dice(319248)"
  expect_privacy_outlasts(0o700, () => {
    simulate(replay: faults, () => { _ = run_command("apply outline all") })
  })
}

test "a merge that only happens because the disk ignores case opens no file" with scenarios {
  with_buildings(reports_outline, [], () => {
    main_host().edit_disk(disk => disk.ignores_case = true)
    for path in ["Oak/Photos/Roof/a.jpg", "Oak/Pics/roof/b.jpg"] { write_file("all/{path}", path) }
    set_access("Oak/Pics/roof", 0o700)
    before = permissions()
    result = run_command("apply outline all")
    expect_no_file_is_more_open(before)
    expect result.exit_code == 1
    expect result.stderr
      == "reshape: all/Oak/Pics/roof/b.jpg: moving it would open it to more people\n"
  })
}

test "a run's record is beside the buildings, and only its owner may read it" with scenarios {
  with_buildings(reports_outline, ["Oak/Pics/a.jpg"], () => {
    main_host().edit_disk(disk => disk.default_umask = 0)
    apply()
    expect read_file(first_record) is some(text) and text.contains("a.jpg")
    found = main_host().run_function(() => {
      file_details.metadata("all/.reshape-run-1", follow: false) catch e { panic("{e}") }
    })

    expect found?.mode == 0o600 and files() == ["Oak/Photos/a.jpg"]
  })
}
