// These tests run the real main on a simulated machine.
import server/scenarios { becomes_true, run_command, start_command }
import ./moves { Move }
import ./shifts { Shift }

test "each line is answered before the next is typed" with scenarios {
  scenarios.run(main, autostart: false, () => {
    process = start_command("")
    expect becomes_true(1s, () => process.stdout().contains("Puzzle 1 of"))
    process.type_text("journal -2\n")
    expect becomes_true(1s, () => process.stdout().contains("Closest to tipping: the Journal"))
    process.type_text("quit\n")
    expect process.wait_for_exit(1s) == 0
  })
}

test "the game goes on after a mistake, and ends with its input" with scenarios {
  scenarios.run(main, autostart: false, () => {
    result = run_command("", input: "dance\nj -2\r\nt 4")
    expect result.exit_code == 0 and result.stderr == ""
    expect result.stdout.contains("That isn't a book or a command.")
    expect result.stdout.ends_with("Type next for another.\n\n")
  })
}

test "a line that isn't understood changes nothing, and none is read after quit" with scenarios {
  scenarios.run(main, autostart: false, () => {
    var expected = Game.new(1)
    welcome = expected.welcome()
    placed = expected.respond(:place(Move { piece: :journal, middle: -2 }))
    advice = commands.Mistake.bad_support.advice()
    answers = [welcome, placed, advice, expected.respond(:look), expected.respond(:quit)]
    expect run_command("", input: "j -2\nt 4 on j now\n\nq\nt 4\n").stdout
      == answers.join("\n\n") + "\n\n"
  })
}

test "each command reaches the game as itself" with scenarios {
  scenarios.run(main, autostart: false, () => {
    typed: List<(Text, commands.Command)> = [
      ("look", :look),
      ("shift f -1", :shift(Shift { piece: :folio, middle: -1 })),
      ("shift f -1 alone", :shift(Shift { piece: :folio, middle: -1, is_alone: true })),
      ("where atlas", :ask_where(:atlas)),
      ("back", :back(1)),
      ("back 2", :back(2)),
      ("back folio", :back_piece(:folio)),
      ("undo", :undo),
      ("u", :undo),
      ("restart", :restart),
      ("hint", :hint),
      ("puzzles", :list_puzzles),
      ("puzzle", :list_puzzles),
      ("puzzle 7", :open(7)),
      ("next", :next),
      ("help", :help),
      ("?", :help),
      ("quit", :quit),
    ]
    for (line, command) in typed {
      var expected = Game.new(4)
      answers = [
        expected.welcome(),
        expected.respond(commands.parse("f 0")),
        expected.respond(commands.parse("m -6")),
        expected.respond(command),
      ]
      expect run_command("-p 4", input: "f 0\nm -6\n{line}\n").stdout
        == answers.join("\n\n") + "\n\n"
    }
  })
}

test "an option chooses the first puzzle" with scenarios {
  scenarios.run(main, autostart: false, () => {
    expect run_command("--puzzle 4").stdout.contains("The Seesaw")
    expect run_command("--puzzle 0").exit_code == 2
  })
}
