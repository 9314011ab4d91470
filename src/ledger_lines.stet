// What the lines of a ledger file say, for the claims on its reader. Nothing here runs.
//
// This looks at any one line without reading through the file, and shares no code with the reader
// apart from the libraries. A line's index is one less than its row's number.
import csv
import unicode
import ./ledger { Row, max_cents }

// Returns none if the line can't be read. A blank line has no cells, and nor has a comment.
pub spec fn cells_in(line: [u8]) -> List<Text>? {
  opaque

  claim if result is some(cells) {
    every cell in cells { cell.size <= 1 << 48 }
  }

  if not starts_like_comment(line) { return csv_cells_in(line) }
  if csv_entry_in(line) is not none or could_hide_row(line) { return none }
  []
}

// Whether a line that starts like a comment could be a mistyped row, or has text after a lone CR,
// which some programs show as another line.
pub spec fn could_hide_row(line: [u8]) -> Bool {
  opaque

  whole = text_in(line) else return false
  text = unicode.trim(whole)
  text.has('\r') or (text.has(',') and not is_spaced_note(text))
}

// Whether a space comes right after the #s that the text starts with.
pub spec fn is_spaced_note(text: [u8]) -> Bool {
  opaque

  text.find_where(byte => byte != '#') is some(at)
    and text.decode_char(at) is some((char, _))
    and char.is_space()
}

// Whether the line is UTF-8 that starts as a comment does.
pub spec fn starts_like_comment(line: [u8]) -> Bool {
  opaque

  text_in(line) is some(text) and unicode.trim(text).starts_with("#")
}

// Returns none if the line isn't UTF-8.
spec fn text_in(line: [u8]) -> Str? {
  if line.size > 1 << 48 { return none }
  as_if_no_byte_order_marks(line).trim().utf8()
}

// A byte-order mark counts for nothing, as long as only spaces and such marks come before it.
pub spec fn as_if_no_byte_order_marks(line: [u8]) -> [u8] {
  claim result.size <= line.size

  (char, size) = line.decode_char(0) else return line
  if char == '\u{feff}' { return as_if_no_byte_order_marks(line[size..]) }
  if char.is_space() { line[..size] + as_if_no_byte_order_marks(line[size..]) } else { line }
}

// What the line says as plain CSV, which has no comments. Returns none if it isn't CSV in UTF-8.
pub spec fn csv_cells_in(line: [u8]) -> List<Text>? {
  opaque

  records = csv.rows(try text_in(line), ',') catch _ { return none }
  cells = records.first() else return []
  cells.map(cell => unicode.trim(cell))
}

pub spec fn has_cells(line: [u8]) -> Bool { cells_in(line) is some(cells) and cells.size > 0 }

// Only blank lines, comments and a header are left out.
pub spec fn is_skipped(lines: [List<u8>], at: Int) -> Bool {
  0 <= at < lines.size
    and cells_in(lines[at]) is some(cells)
    and (cells.size == 0
      or (is_header(cells) and every earlier in 0..at { not has_cells(lines[earlier]) }))
}

pub spec fn is_header(cells: [Text]) -> Bool {
  cells.size == 2 and cells[0].lower_ascii() == "account" and cells[1].lower_ascii() == "balance"
}

// The account and the balance, if the line has just those.
pub spec fn entry_in(line: [u8]) -> (Text, Int)? { entry_of(try cells_in(line)) }

pub spec fn csv_entry_in(line: [u8]) -> (Text, Int)? {
  opaque

  entry_of(try csv_cells_in(line))
}

pub spec fn entry_of(cells: [Text]) -> (Text, Int)? {
  [account, balance] = cells else return none
  if account.is_empty() or account.chars.remaining().any(char => char.is_unsafe_to_print()) {
    return none
  }

  (account, try balance.to_int())
}

pub spec fn is_unreadable(lines: [List<u8>], at: Int) -> Bool {
  0 <= at < lines.size and not is_skipped(lines, at) and entry_in(lines[at]) is none
}

pub spec fn says(lines: [List<u8>], row: Row) -> Bool {
  1 <= row.number <= lines.size and entry_in(lines[row.number - 1]) == (row.account, row.cents)
}

pub spec fn balance_in(line: [u8]) -> Int {
  if entry_in(line) is some((_, cents)) { cents } else { 0 }
}

// Whether these are the file's entries, each once and in order, under its own line's number.
pub spec fn are_rows_of(lines: [List<u8>], rows: [Row]) -> Bool {
  (every row in rows { says(lines, row) })
    and (every at in 0..lines.size {
      if entry_in(lines[at]) is not none {
        any row in rows { row.number == at + 1 }
      }
    })
    and every later in 0..rows.size {
      every earlier in 0..later { rows[earlier].number < rows[later].number }
    }
}

// Whether the line can't be read, is negative, or has the account of an earlier one.
pub spec fn is_unsound(lines: [List<u8>], at: Int) -> Bool {
  is_unreadable(lines, at)
    or (0 <= at < lines.size
      and entry_in(lines[at]) is some((account, cents))
      and (cents < 0 or any earlier in 0..at { is_for(lines[earlier], account) }))
}

pub spec fn is_for(line: [u8], account: Str) -> Bool {
  entry_in(line) is some((own, _)) and own == account
}

pub spec fn owed_in(lines: [List<u8>]) -> Int { lines.sum(line => max(balance_in(line), 0)) }

// Whether the line adds to a total that's then too large.
pub spec fn passes_limit(lines: [List<u8>], at: Int) -> Bool {
  0 <= at < lines.size and balance_in(lines[at]) > 0 and owed_in(lines[..at + 1]) > max_cents
}

pub proof fn header_is_no_entry(line: [u8]) {
  claim if cells_in(line) is some(cells) and is_header(cells) { entry_in(line) is none }
}

pub proof fn comment_is_no_entry(line: [u8]) {
  claim if starts_like_comment(line) { entry_in(line) is none }
}
