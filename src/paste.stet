// Gathers the lines of a pasted proof, and tells where it ends.
//
// This only follows braces and quotes, so it looks at each byte once, and it takes a proof whole
// even if there's a mistake in the middle. `formats.read_proof` judges the text afterwards.

type Place = outside_quotes | in_quotes | after_backslash

pub type Paste {
  pub readonly text: Text = "",
  open_braces: Int = 0,
  place: Place = :outside_quotes,
}

pub fn Paste.new() -> Paste { Paste {} }

pub fn Paste.add(edit self, line: Str) {
  for byte in line.bytes { @follow(byte) }
  if not @text.is_empty() { @text.add("\n") }
  @text.add(line)
}

pub fn Paste.is_unfinished(self) -> Bool { @open_braces > 0 }

fn Paste.follow(edit self, byte: u8) {
  match (@place, byte) {
    (:outside_quotes, '{') => @open_braces += 1
    (:outside_quotes, '}') => @open_braces -= 1
    (:outside_quotes, '"') | (:after_backslash, _) => @place = :in_quotes
    (:in_quotes, '"') => @place = :outside_quotes
    (:in_quotes, '\\') => @place = :after_backslash
    else => {}
  }
}
