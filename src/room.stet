// The room that she talks to, a whole line at a time.
import io
import printf
import unicode
import unicode/wrapping

pub port Room {
  say(text: Str)
  recite(line: Str)  // a line of a riddle, which stands apart from her talk
  hear() within forever -> line(Text) | nobody_left | deaf(Text)
}

// Why the evening is over.
pub type Ending = goodnight | unreadable(Text)

pub fn listen() -> Text {
  match Room.hear() {
    :line(text) => text
    :nobody_left | :canceled => fail Ending.goodnight
    :deaf(reason) => fail Ending.unreadable(reason)
    :timed_out | :malformed => fail Ending.unreadable("standard input gave no answer")
  }
}

pub type Terminal { input: io.Reader }

pub fn Terminal.new() -> Terminal { Terminal { input: io.stdin() } }

const columns = 78

// Some of what she says was typed by a player, so it's made safe for a terminal.
fn print_wrapped(text: Str, indent: Str) {
  safe = printf.replace_control_chars(text)
  for row in wrapping.at_spaces(
    safe,
    F64(columns - indent.size),
    part => F64(unicode.display_width(part)),
  ) {
    Console.print("{indent}{row}")
  }
}

pub Terminal is Room {
  fn say(self, text: Str) { print_wrapped(text, "") }

  fn recite(self, line: Str) { print_wrapped(line, "    ") }

  fn hear(edit self) -> Room.hear {
    Console.print("")
    line = @input.read_line() catch e { return :deaf("{e}") }
    if line is some(bytes) { :line(bytes.utf8_lossy()) } else { :nobody_left }
  }
}
