// Gathers the lines of a pasted proof, and tells where it ends.
//
// This only follows braces and quotes, so it looks at each byte once, and it takes a proof whole
// even if there's a mistake in the middle. `sent_proof.verified_proof` judges it afterwards.
import ./quotes { Place }

// The lines are kept as bytes, since they may have been wrapped in the middle of a character.
pub type Paste {
  pub readonly bytes: List<u8> = [],
  open_braces: Int = 0,
  strings_begun: Int = 0,
  place: Place = :outside_quotes,
}

pub fn Paste.new() -> Paste { Paste {} }

// A terminal hands over a whole paste at once, and a pipe a line at a time.
pub fn Paste.add(edit self, lines: [u8]) {
  for byte in lines { @follow(byte) }
  @bytes.extend(lines)
  @bytes.push('\n')
}

pub fn Paste.is_unfinished(self) -> Bool { @open_braces > 0 }

// A proof's first string is the word "account", and its second is the account.
pub fn Paste.ends_in_account(self) -> Bool { @strings_begun == 2 and @place != :outside_quotes }

fn Paste.follow(edit self, byte: u8) {
  match (@place, byte) {
    (:outside_quotes, '{') => @open_braces += 1
    (:outside_quotes, '}') => @open_braces -= 1
    (:outside_quotes, '"') => @strings_begun += 1
    else => {}
  }

  @place = @place.after(byte)
}
