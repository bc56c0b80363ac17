// Let There Be Exceptions: reads the player's lines, and prints what the world makes of them.
import cli
import io
import ./game { Game }
import ./guidance
import ./myth
import ./page { Page }

// Speak a world into being, then hear its complaints. Say "help" once it has started.
data Options {}

Options is cli.Cli

fn show(write: fn(edit Page)) {
  var page = Page.new()
  write(edit page)
  page.gap()
  for line in page.lines { Console.print(line) }
}

fn play() {
  var game = Game.new(), input = io.stdin()
  show(page => guidance.welcome(edit page))
  while not game.is_over {
    line = input.read_line() else break
    show(page => if line.utf8() is some(text) {
      game.respond(edit page, text)
    } else {
      page.say("That line isn't UTF-8 text, so the dust didn't hear it.")
    })
  }

  show(page => myth.tell(edit page, game.chronicle))
}

fn main() -> u8 {
  _ = cli.read<Options>("exceptions") catch e { return cli.report(e) }
  play() catch e { return io.report(1, "exceptions: {e}") }
  0
}
