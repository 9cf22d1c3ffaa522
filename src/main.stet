import cli
import io
import system
import ./keeper { Keeper }
import ./lore
import ./room { Room }

// Trades riddles with a hut keeper. Say "help" once she's talking.
data Options {
  notebook: cli.File?,  // keep what she's taught in this file
  seed: Int?,           // the same number gives the same evening
}

Options is cli.Cli { notebook as "--notebook FILE", seed as "--seed NUMBER" }

fn report_error(message: Str) -> u8 { io.report(1, "riddles: {system.unquoted_line(message)}") }

fn main() -> u8 {
  options = cli.read<Options>("riddles") catch e { return cli.report(e) }
  seed = options.seed else Random.below(1 << 62)
  var host = Keeper.new(lore.starting_stock(), seed, options.notebook?.path()) catch e {
    return report_error(e.message)
  }

  with Room = room.Terminal.new() {
    host.keep_evening() catch :unreadable(reason) { return report_error(reason) }
  }

  if host.has_lost_notes { report_error("the notebook is missing a change") } else { 0 }
}
