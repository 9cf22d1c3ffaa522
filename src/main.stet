import cli
import io
import system
import ./keeper { Keeper }
import ./lore
import ./room { Room }

// Trades riddles with a hut keeper. Say "help" once she's talking.
data Options {
  seed: Int?,  // the same number gives the same evening
}

Options is cli.Cli { seed as "--seed NUMBER" }

fn report_error(message: Str) -> u8 { io.report(1, "riddles: {system.unquoted_line(message)}") }

fn main() -> u8 {
  options = cli.read<Options>("riddles") catch e { return cli.report(e) }
  var host = Keeper.new(lore.starting_stock(), options.seed else Random.below(1 << 62))
  with Room = room.Terminal.new() {
    host.keep_evening() catch :unreadable(reason) { return report_error(reason) }
  }

  0
}
