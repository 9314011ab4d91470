// Undoes the wrapping and indenting that a proof may have had on its way.
//
// A proof is one line, with no spaces but its account's. The lines alone can't show whether a break
// there took the place of a space, or whether a space beside one is only layout. So there may be
// several readings, and only a root can tell which is right.
import unicode
import ./quotes { Place }

// Returns the lines with their indent taken off, and then with it left on, since it may be that
// only the first was indented. They end in LF. There's nothing if they aren't UTF-8.
pub fn unindented(sent: [u8]) -> List<Text> {
  lines = sent.replace("\r\n", "\n").replace("\r", "\n")
  indent = indent_of(lines)
  layouts: List<List<u8>> = if indent.is_empty() {
    [lines]
  } else {
    [lines.replace("\n{indent}", "\n"), lines]
  }

  layouts.filter_map(layout => with_whole_chars(layout).into_text())
}

// A proof starts with a brace, so the spaces before that aren't its own.
fn indent_of(lines: [u8]) -> Text {
  before = lines.cut('{').0.utf8_lossy()
  unicode.split_suffix_where(before, char => char.is_space() and char != '\n').1
}

// Returns what the one line may have been, the likeliest first. The last has every break dropped.
pub fn unwrapped(lines: Str) -> List<Text> {
  text = unicode.trim(lines)
  if not text.has('\n') { return [text] }

  // Each break took the place of a space, or none did. The first is likelier if it gives a proof at
  // all, since wrapping at a fixed width breaks the hashes too.
  var found: List<Text> = [text.replace("\n", " "), joined(text, keeps_blank_lines: true)]

  // A line of spaces is blank, unless it was cut from a wrapped account.
  if text.split('\n').any(is_blank) { found.push(joined(text, keeps_blank_lines: false)) }
  found
}

fn is_blank(line: Str) -> Bool { unicode.trim(line).is_empty() }

// A program that wraps by bytes, as `fold` does, may break a line in the middle of a character.
fn with_whole_chars(lines: [u8]) -> List<u8> {
  var mended = List<u8>()
  for byte in lines {
    continues_char = byte is 0x80..=0xbf
    while continues_char and mended.last() == '\n' { _ = mended.pop() }
    mended.push(byte)
  }

  mended
}

// Spaces at a line's ends are only layout, unless they're in quotes, as in an account.
fn joined(lines: Str, keeps_blank_lines: Bool) -> Text {
  var text = "", place = Place.outside_quotes
  for line in lines.split('\n') {
    if not keeps_blank_lines and is_blank(line) { continue }
    (indent, rest) = unicode.split_prefix_where(line, char => char.is_space())
    (middle, padding) = unicode.split_suffix_where(rest, char => char.is_space())
    if place != :outside_quotes { text.add(indent) }
    text.add(middle)
    for byte in middle.bytes { place = place.after(byte) }
    if place != :outside_quotes { text.add(padding) }
  }

  text
}
