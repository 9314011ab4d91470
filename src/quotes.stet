// Follows the quotes in a proof's JSON a byte at a time, before it's known to be sound.

pub type Place = outside_quotes | in_quotes | after_backslash

// A line break and an indent may have come between a backslash and what it escapes.
pub fn Place.after(self, byte: u8) -> Place {
  match (self, byte) {
    (:outside_quotes, '"') | (:after_backslash, '!'..='~') => :in_quotes
    (:in_quotes, '"') => :outside_quotes
    (:in_quotes, '\\') => :after_backslash
    else => self
  }
}
