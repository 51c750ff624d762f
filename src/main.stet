// Reads the player's lines from standard input, and prints the game's replies.
import cli
import io
import ./game { Game }
import ./page { Page }

// The Aunts Write Both Sides: improve two sweethearts' letters, without their noticing.
data Options {
  story: Int = 1,  // each number gives the couple other secret loves
}

Options is cli.Cli { story as "--story NUMBER" }

fn print(page: Page) {
  for line in page.lines { Console.print(line) }
}

fn play(story: Int) {
  var game = Game.new(story), input = io.stdin()
  print(game.opening())
  while not game.is_over {
    line = input.read_line() else return
    print(game.respond(line))
  }
}

fn main() -> u8 {
  options = cli.read<Options>("aunts") catch e { return cli.report(e) }
  play(options.story) catch e { return io.report(2, "aunts: {e}") }
  0
}
