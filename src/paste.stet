// Gathers the lines of a pasted proof, and tells where it ends.
//
// This only follows braces and quotes, so it looks at each byte once, and it takes a proof whole
// even if there's a mistake in the middle. `formats.read_proof` judges the text afterwards.
import unicode

pub const line_breaks = ascii_set("\r\n")

type Place = outside_quotes | in_quotes | after_backslash

pub type Paste {
  pub readonly text: Text = "",
  open_braces: Int = 0,
  place: Place = :outside_quotes,
}

pub fn Paste.new() -> Paste { Paste {} }

// The line breaks are dropped, since a proof has none of its own and may have been wrapped
// anywhere. A terminal hands over a whole paste at once, and a pipe a line at a time.
pub fn Paste.add(edit self, lines: Str) {
  for line in lines.split_in(line_breaks) { @add_line(line) }
}

pub fn Paste.is_unfinished(self) -> Bool { @open_braces > 0 }

// Spaces at a line's ends are only layout, unless they're in quotes, as in an account.
fn Paste.add_line(edit self, line: Str) {
  (indent, rest) = unicode.split_prefix_where(line, char => char.is_space())
  (middle, padding) = unicode.split_suffix_where(rest, char => char.is_space())
  if @place != :outside_quotes { @append(indent) }
  @append(middle)
  if @place != :outside_quotes { @append(padding) }
}

fn Paste.append(edit self, piece: Str) {
  for byte in piece.bytes { @follow(byte) }
  @text.add(piece)
}

fn Paste.follow(edit self, byte: u8) {
  match (@place, byte) {
    (:outside_quotes, '{') => @open_braces += 1
    (:outside_quotes, '}') => @open_braces -= 1
    (:outside_quotes, '"') | (:after_backslash, _) => @place = :in_quotes
    (:in_quotes, '"') => @place = :outside_quotes
    (:in_quotes, '\\') => @place = :after_backslash
    else => {}
  }
}
