// These tests run the real main on a simulated machine.
import server/scenarios { run_command }

test "the game ends at QUIT, or with its input" with scenarios {
  scenarios.run(main, autostart: false, () => {
    quit = run_command("", input: "quit\ngo garden\n")
    expect quit.exit_code == 0 and quit.stdout.ends_with("\nYou hang up your apron.\n")
    ended = run_command("", input: "\r\ngo garden")
    expect ended.exit_code == 0 and ended.stdout.ends_with("\n-- 3:01 in the garden, loop 1 --\n")
    expect run_command("extra").exit_code == 2
  })
}

test "every line of every reply is printed, in order" with scenarios {
  typed = [
    "terrace", "", "wait until 4:00", "dance", "tell pip knight", "reset", "repeat 1", "help",
  ]
  var session = Session()
  var lines = session.begin().lines
  for line in typed { lines.append(session.respond(line).lines) }
  scenarios.run(main, autostart: false, () => {
    expect run_command("", input: typed.join("\n")).stdout == "{lines.join("\n")}\n"
  })
}
