// No file is overwritten, and a folder that has a summary holds one whole study.
import sim
import server/scenarios {
  CommandResult, main_host, read_file, run_command, start_command, write_file,
}
import ../drafts { Draft, long_wall, two_depths }
import ../main { with_tool }
import ./harness { files_in, run, study }

// It newly shades 432 of the lawn's squares, and the long wall 240.
fn taller_wall() -> Draft {
  var site = long_wall()
  site.extension[0].eaves = 9
  site
}

// The sun is this high only at noon, so the study has five files.
fn noon_on(date: Str) -> Draft { Draft { ..long_wall(), dates: [date], lowest_sun: 38 } }

test "-o is short for --out" with scenarios {
  with_tool(() => {
    files = study(long_wall())
    expect run(long_wall(), "-o short") == CommandResult { stdout: files["summary.txt"] }
    expect files_in("short") == files
  })
}

test "a folder that's in use is left alone" with scenarios {
  with_tool(() => {
    in_use = CommandResult {
      exit_code: 2,
      stderr: "shadows: the --out folder isn't empty; name a new one\n",
    }

    earlier = study(long_wall())
    expect run(taller_wall(), "--out study") == in_use
    expect files_in("study") == earlier
    expect run(long_wall(), "--out site.json").exit_code == 2
    expect read_file("site.json") == long_wall().text()

    write_file("papers/letter.txt", "Dear officer")
    expect run(two_depths(), "--out papers") == in_use
    expect files_in("papers") == Map.of_pairs([("letter.txt", "Dear officer")])
  })
}

test "a full disk is reported, and leaves no summary" with scenarios {
  with_tool(() => {
    write_file("wall", long_wall().text())
    main_host().edit_disk(disk => disk.free_bytes = 600)
    result = run_command("wall --out study")
    expect result.exit_code == 3 and result.stdout == ""
    expect result.stderr.starts_with("shadows: the output is incomplete: ")
    expect read_file("study/summary.txt") is none
  })
}

test "two runs into one folder never mix their files" with scenarios {
  with_tool(() => {
    write_file("wall", long_wall().text())
    write_file("taller", taller_wall().text())
    first = start_command("wall --out study")
    second = start_command("taller --out study")
    codes = [first.wait_for_exit(1m), second.wait_for_exit(1m)]
    expect codes.count(code => code == 0) == 1

    files = files_in("study")
    newly_shaded = if codes[0] == 0 { "240" } else { "432" }
    for name in ["hourly.csv", "daily.csv", "summary.txt"] {
      expect files[name].contains(newly_shaded)
    }

    for hour in 10..=14 {
      expect files["2027-03-20-{hour}00.svg"].contains(">{newly_shaded}<")
    }
  })
}

test "two runs for different dates never share a folder, wherever one overtakes the other"
    with scenarios {
  with_tool(() => {
    write_file("first", noon_on("2027-03-20").text())
    write_file("second", noon_on("2027-03-21").text())
    operation = each(1..=80)
    (first, second) = sim.pause_at_file_operation(
      operation,
      1m,
      () => run_command("first --out study"),
      _ => run_command("second --out study"),
    )

    if operation == 80 { expect second is none }  // So no operation was left out.
    expect (first.exit_code == 0) != (second?.exit_code == 0)

    winner = if first.exit_code == 0 { "first" } else { "second" }
    expect run_command("{winner} --out alone").exit_code == 0
    expect files_in("alone").size == 5
    expect files_in("study") == files_in("alone")
  })
}

test "whatever fails, a folder that has a summary is complete" with scenarios {
  with_tool(() => {
    write_file("noon", noon_on("2027-03-20").text())
    expect run_command("noon --out whole").exit_code == 0
    result = simulate(() => run_command("noon --out study"))

    whole = files_in("whole")
    saved = files_in("study")
    expect saved.all((name, contents) => whole.get(name) == contents)
    if result.exit_code == 0 or saved.has("summary.txt") { expect saved == whole }
    expect read_file("noon") == noon_on("2027-03-20").text()
  })
}
