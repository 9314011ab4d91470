// Reads one line of a ledger. What that has to give is in ledger_lines.stet.
import csv
import unicode
import ./comments
import ./ledger { max_cents }
import ./ledger_lines { as_if_no_byte_order_marks, cells_in }

// Why a line can't be read.
pub data Flaw { reason: Text }

// A blank line has no cells, and nor has a comment.
pub fn cells_of(line: [u8]) -> List<Text> {
  claim if succeeds { cells_in(line) == result }
  claim if fails { cells_in(line) is none }

  kept = without_byte_order_marks(line)
  text = decoded(kept)
  if not comments.could_be_comment(text) { return split_cells(text) }
  if comments.doubt_about(text, account_if_row(text)) is some(reason) { fail Flaw { reason } }
  []
}

// Returns the account and its balance.
pub fn read_entry(cells: [Text]) -> (Text, Int) {
  [account, balance] = cells
    else fail Flaw { reason: "expected 2 cells, account and balance, but found {cells.size}" }
  if account.is_empty() { fail Flaw { reason: "the account is blank" } }
  if account.chars.any(char => char.is_unsafe_to_print()) {
    fail Flaw { reason: "the account has a control character" }
  }

  cents = balance.to_int() else fail Flaw {
    reason: "the balance of \"{account}\" isn't a whole number of cents from 0 to {max_cents}",
  }

  (account, cents)
}

// Drops those that are among the spaces at the start. The CSV reader would skip just one, and take
// the others for part of the account.
fn without_byte_order_marks(line: [u8]) -> List<u8> {
  claim result == as_if_no_byte_order_marks(line)

  var spaces = List<u8>(), rest = line
  while rest.decode_char(0) is some((char, size)) and (char.is_space() or char == '\u{feff}') {
    if char.is_space() { spaces.extend(rest[..size]) }
    rest = rest[size..]
  }

  spaces + rest
}

fn decoded(line: [u8]) -> Str {
  line.trim().utf8() else fail Flaw { reason: "it isn't UTF-8" }
}

fn split_cells(text: Str) -> List<Text> {
  records = csv.rows(text, ',') catch e { fail Flaw { reason: "{e.kind.message()}" } }
  cells = records.first() else return []
  cells.map(cell => "{unicode.trim(cell)}")
}

// The account that the line would be counted for, if there were no such thing as a comment.
fn account_if_row(text: Str) -> Text? {
  (account, _) = read_entry(split_cells(text)) catch Flaw(_) { return none }
  account
}
