import cli
import io
import ./page { Page }
import ./session { Session }

// Relive the hour before a wedding's cream puff tower falls. Type HELP in the game for its
// commands.
data Options {}

Options is cli.Cli

fn print(page: Page) {
  for line in page.lines { Console.print(line) }
}

fn play() {
  var session = Session(), input = io.stdin()
  print(session.begin())
  while not session.has_quit and input.read_line() is some(line) {
    print(session.respond(line.utf8_lossy()))
  }
}

fn main() -> u8 {
  _ = cli.read<Options>("tower") catch e { return cli.report(e) }
  play() catch e { return io.report(1, "tower: {e}") }
  0
}
