// What mail programs and tools such as `fold` and `fmt` do to a proof on its way.

// Breaks the text into lines of this many characters, as a mail program or `fold` does.
pub fn wrapped(text: Str, width: Size) -> Text {
  var lines = ""
  for at, char in text.char_list() {
    if at > 0 and at % width == 0 { lines.add("\n") }
    lines.push_char(char)
  }

  lines
}

pub fn indented(text: Str, indent: Str) -> Text {
  text.lines().map(line => "{indent}{line}\n").join("")
}

pub type Columns = Int where 1 <= it <= 80

// The bits of `at_spaces` say which spaces get a break in their place.
pub type Wrap = by_chars(Columns) | by_bytes(Columns) | at_spaces(u8) | at_every_space

pub table Indent | text: Str {
  flush          | ""
  space          | " "
  spaces         | "    "
  tab            | "\t"
  no_break       | "\u{a0} "
}

pub data Mailing { wrap: Wrap, indent: Indent, has_crlf: Bool }

fn Wrap.lines_of(self, line: Str) -> List<List<u8>> {
  match self {
    :by_chars(width) => wrapped(line, width).bytes.split('\n').map(part => copy part)
    :by_bytes(width) => line.bytes.chunks(width).map(part => copy part)
    :at_every_space => Wrap.at_spaces(0xff).lines_of(line)
    :at_spaces(bits) => {
      var text = ""
      for at, word in line.split(' ').list() {
        if at > 0 {
          text.add(if (Int(bits) >> ((at - 1) % 8)) % 2 == 1 { "\n" } else { " " })
        }

        text.add(word)
      }

      text.bytes.split('\n').map(part => copy part)
    }
  }
}

pub fn Mailing.of(self, line: Str) -> List<u8> {
  end = if @has_crlf { "\r\n" } else { "\n" }
  @wrap.lines_of(line.trim()).flat_map(part => concat([@indent.text, part, end]))
}
