// These tests run the real main on a simulated machine.
import server/scenarios { run_command }

test "the game ends at QUIT, or with its input" with scenarios {
  scenarios.run(main, autostart: false, () => {
    quit = run_command("", input: "quit\ngo garden\n")
    expect quit.exit_code == 0 and quit.stdout.ends_with("\nYou hang up your apron.\n")
    ended = run_command("", input: "\r\ngo garden")
    expect ended.exit_code == 0 and ended.stdout.ends_with("\n-- 3:01 in the garden, loop 1 --\n")
    expect run_command("extra").exit_code == 2
  })
}
