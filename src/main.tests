// These tests run the real main on a simulated machine.
import server/scenarios { CommandResult, becomes_true, run_command, start_command }

const shed = `
  thing rake { name: "old rake" }
  on start { say "A shed." }
  on reach { return [rake] }
  on "take <it>" { say "You take the {it}." }
  on "roll" { say random(1000000) }
  on "trip" { say "Oof." say rake[1] }
  on "quit" { say "Bye." quit }
  `

fn with_tool(scene: fn()) {
  files = [
    ("shed", shed),
    ("moves", "take rake\r\nsing\nquit\ntake rake\n"),
    ("unfinished", "on start \{\nsay"),
    ("stillborn", `on start { say 1 say 1 / 0 } on "a" { say 2 }`),
  ]

  scenarios.run(main, autostart: false, files: files.map(x => (x.0, x.1.bytes)), scene)
}

test "a transcript is echoed and played, until the story quits" with scenarios {
  with_tool(() => {
    expect run_command("shed moves {each("", "--minor-every 1 --major-every 2 --check")}")
      == CommandResult {
        stdout: "A shed.\n\n> take rake\nYou take the old rake.\n\n> sing\nI don't understand that.\n\n> quit\nBye.\n",
      }
  })
}

test "a mistake in a turn is reported, and play goes on" with scenarios {
  with_tool(() => {
    expect run_command("shed", input: "trip\nquit") == CommandResult {
      exit_code: 1,
      stdout: "A shed.\n\n> trip\nOof.\n\n> quit\nBye.\n",
      stderr: "shed:6: a thing's `[]` needs a text, but got a number\n",
    }
  })
}

test "a command is echoed as it was written" with scenarios {
  with_tool(() => {
    expect run_command("shed", input: "\u{feff}Épée!\n\n").stdout
      == "A shed.\n\n> Épée!\nI don't understand that.\n\n> \n"
  })
}

test "a story that can't be read, compiled or started isn't played" with scenarios {
  with_tool(() => {
    missing = CommandResult { exit_code: 2, stderr: "lantern: \"x\": no such file or folder\n" }
    expect run_command("x") == missing
    expect run_command("shed x") == missing
    expect run_command("shed --nursery 0").exit_code == 2
    expect run_command("unfinished") == CommandResult {
      exit_code: 1,
      stderr: "unfinished:2: expected a value, but found the end of the story\n",
    }

    expect run_command("stillborn", input: "a") == CommandResult {
      exit_code: 1,
      stdout: "1\n",
      stderr: "stillborn:1: a number can't be divided by 0\n",
    }
  })
}

test "the seed chooses the random numbers" with scenarios {
  with_tool(() => {
    first = run_command("shed", input: "roll").stdout
    expect run_command("shed --seed 1", input: "roll").stdout == first
    expect run_command("shed --seed 2", input: "roll").stdout != first
  })
}

test "the report goes to standard error" with scenarios {
  with_tool(() => {
    ran = run_command("shed moves --stats --minor-every 1")
    expect ran.stdout == run_command("shed moves").stdout
    expect ran.stderr.starts_with("allocated") and ran.stderr.contains("median")
  })
}

test "at a keyboard, each command is prompted for and answered at once" with scenarios {
  with_tool(() => {
    game = start_command("shed", has_terminal: true)
    expect becomes_true(1s, () => game.terminal_output().ends_with("> "))
    game.type_text("take rake\n")
    expect becomes_true(1s, () => game.terminal_output().contains("You take the old rake."))
    game.type_text("quit\n")
    expect game.wait_for_exit(1s) == 0
  })
}
