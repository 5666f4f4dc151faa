// These tests run the real main on a simulated machine.
import server/scenarios {
  CommandResult, becomes_true, check_concurrent, main_host, read_file_bytes, run_command,
  start_command, write_file,
}

const shed = `
  thing rake { name: "old rake" }
  on start { say "A shed." }
  on reach { return [rake] }
  on "take <it>" { say "You take the {it}." }
  on "roll" { say random(1000000) }
  on "trip" { say "Oof." say rake[1] }
  on "quit" { say "Bye." quit }
  `

fn with_tool(scene: fn()) {
  files = [
    ("shed", shed),
    ("moves", "take rake\r\nsing\nquit\ntake rake\n"),
    ("unfinished", "on start \{\nsay"),
    ("broken", "on start \{ say \"Hello.\" }\non \"look\" \{ say lamp }\n"),
    ("stillborn", `on start { say 1 say 1 / 0 } on "a" { say 2 }`),
  ]

  scenarios.run(main, autostart: false, files: files.map(x => (x.0, x.1.bytes)), scene)
}

test "a transcript is echoed and played, until the story quits" with scenarios {
  with_tool(() => {
    expect run_command("shed moves {each("", "--minor-every 1 --major-every 2 --check")}")
      == CommandResult {
        stdout: "A shed.\n\n> take rake\nYou take the old rake.\n\n> sing\nI don't understand that.\n\n> quit\nBye.\n",
      }
  })
}

test "a mistake in a turn is reported, and play goes on" with scenarios {
  with_tool(() => {
    expect run_command("shed", input: "trip\nquit") == CommandResult {
      exit_code: 1,
      stdout: "A shed.\n\n> trip\nOof.\n\n> quit\nBye.\n",
      stderr: "shed:6: a thing's `[]` needs a text, but got a number\n",
    }
  })
}

test "a command is echoed as it was written" with scenarios {
  with_tool(() => {
    expect run_command("shed", input: "\u{feff}Épée!\n\n").stdout
      == "A shed.\n\n> Épée!\nI don't understand that.\n\n> \n"
  })
}

test "a story that can't be read, compiled or started isn't played" with scenarios {
  with_tool(() => {
    missing = CommandResult { exit_code: 2, stderr: "lantern: \"x\": no such file or folder\n" }
    expect run_command("x") == missing
    expect run_command("shed x") == missing
    expect run_command("shed --nursery 0").exit_code == 2
    expect run_command("unfinished") == CommandResult {
      exit_code: 1,
      stderr: "unfinished:2: expected a value, but found the end of the story\n",
    }

    expect run_command("broken", input: "look")
      == CommandResult { exit_code: 1, stderr: "broken:2: there's no variable called `lamp`\n" }

    expect run_command("stillborn", input: "a") == CommandResult {
      exit_code: 1,
      stdout: "1\n",
      stderr: "stillborn:1: a number can't be divided by 0\n",
    }
  })
}

test "the seed chooses the random numbers" with scenarios {
  with_tool(() => {
    first = run_command("shed", input: "roll").stdout
    expect run_command("shed --seed 1", input: "roll").stdout == first
    expect run_command("shed --seed 2", input: "roll").stdout != first
  })
}

test "the report goes to standard error" with scenarios {
  with_tool(() => {
    ran = run_command("shed moves --stats --minor-every 1")
    expect ran.stdout == run_command("shed moves").stdout
    expect ran.stderr.starts_with("allocated") and ran.stderr.contains("median")
  })
}

test "at a keyboard, each command is prompted for and answered at once" with scenarios {
  with_tool(() => {
    game = start_command("shed", has_terminal: true)
    expect becomes_true(1s, () => game.terminal_output().ends_with("> "))
    game.type_text("take rake\n")
    expect becomes_true(1s, () => game.terminal_output().contains("You take the old rake."))
    game.type_text("quit\n")
    expect game.wait_for_exit(1s) == 0
  })
}

// Returns the answers to these commands, without the echoes.
fn answers(arguments: Str, commands: Str) -> Text {
  ran = run_command(arguments, input: commands.replace(";", "\n"))
  expect ran.exit_code == 0
  ran.stdout.lines()[1..].filter(line => line != "" and not line.starts_with("> ")).join(";")
}

test "a save is restored in a later run, wherever the story is and whatever the options"
    with scenarios {
  with_tool(() => {
    write_file("moved", shed)
    expect run_command("shed", input: "roll\n/save Day-1\nroll\n/undo\n/undo") == CommandResult {
      stdout: "A shed.\n\n> roll\n702922\n\n> /save Day-1\nSaved.\n\n> roll\n520437\n"
        + "\n> /undo\nUndone: roll\n".repeat(2),
    }

    expect read_file_bytes("day-1.sav") is not none
    expect answers(
      "moved --seed 7 --nursery 1 --minor-every 1 --check",
      "take rake;/restore day-1;/undo;roll;take rake",
    ) == "You take the old rake.;Restored.;There's nothing to undo.;520437;You take the old rake."
  })
}

test "things keep their order of age in a later run" with scenarios {
  with_tool(() => {
    write_file(
      "farm",
      `
        var pen = []
        on start { say "A farm." }
        on "buy [name]" { pen = [{ name: name }] + pen say every("name") }
        `,
    )
    expect answers("farm", "buy hen;buy pig;/save a") == "[hen];[hen, pig];Saved."
    expect answers("farm", "/restore a;buy ewe") == "Restored.;[hen, pig, ewe]"
  })
}

test "a save or a restore that fails says why, and changes nothing" with scenarios {
  with_tool(() => {
    for (path, text) in [
      ("edited", shed + "#"),
      ("junk.sav", "not a save\n"),
      ("empty.sav", ""),
      ("blocked.sav/keep", "x"),
    ] {
      write_file(path, text)
    }

    expect answers("edited", "/save other") == "Saved."
    (command, answer) = each(
      ("/restore day-2", "There's no such save."),
      ("/restore junk", "That save can't be read."),
      ("/restore empty", "That save can't be read."),
      ("/restore blocked", "That save can't be read."),
      ("/restore other", "That save is from another story."),
      ("/save blocked", "The game couldn't be saved."),
    )
    expect answers("shed", "roll;{command};roll;/undo;/undo")
      == "702922;{answer};520437;Undone: roll;Undone: roll"
  })
}

test "a save replaces an earlier one whole or not at all" with scenarios {
  with_tool(() => {
    expect answers("shed", "/save a") == "Saved."
    ran = simulate(() => run_command("shed", input: "roll\n/save a"))
    found = answers("shed", "/restore a;roll")
    (earlier, later) = ("Restored.;702922", "Restored.;520437")
    expect found == earlier or found == later
    if ran.stdout.contains("couldn't be saved") { expect found == earlier }
  })
}

// If a disk refuses one sync after another, no program can tell which save a power cut would leave.
// So this has one failed sync, which is the folder's, or else any faults but errors.
test "a game that's said to be saved outlasts a power cut" with scenarios {
  with_tool(() => {
    expect answers("shed", "/save a") == "Saved."
    ran = if each(true, false) {
      simulate(except: [:error], () => run_command("shed", input: "roll\n/save a"))
    } else {
      simulate(
        replay: "error(Disk.sync_yielding, 2, failed(other))",
        () => run_command("shed", input: "roll\n/save a"),
      )
    }

    if ran.stdout.contains("Saved.") {
      expect answers("shed", "/restore a;roll") == "Restored.;520437"
    }
  })
}

test "whichever step of a save fails, the answer says which save is there" with scenarios {
  with_tool(() => {
    expect answers("shed", "/save a") == "Saved."
    step = each(0..8)
    main_host().edit_disk(disk => { disk.failing_changes = [step] })
    is_saved = answers("shed", "roll;/save a") == "702922;Saved."
    expect answers("shed", "/restore a;roll")
      == "Restored.;{if is_saved { 520437 } else { 702922 }}"
    if step == 0 { expect not is_saved }
  })
}

test "two games can use one save at the same time" with scenarios {
  with_tool(() => {
    expect answers("shed", "/save a") == "Saved."
    check_concurrent(
      "shed",
      "shed",
      first_input: "roll\n/save a",
      second_input: each("/save a", "/restore a\nroll"),
    )
  })
}

test "a save that fails once it's in place, and can't then be looked at, is finished"
    with scenarios {
  with_tool(() => {
    expect answers("shed", "/save a") == "Saved."
    faults = "error(Disk.close, 1, failed(other)), error(FileInfo.stat, 2, failed(other))"
    ran = simulate(replay: faults, () => run_command("shed", input: "roll\n/save a"))
    expect ran.stdout.contains("Saved.")
    expect answers("shed", "/restore a;roll") == "Restored.;520437"
  })
}
