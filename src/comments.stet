// Tells a ledger's comments from the lines that only start like one. `#7,500` may be a debt, and
// `# January 7, 2027` a note. A wrong guess would change the total, so both are refused.
import csv
import unicode
import ./ledger_lines { is_spaced_note }

pub fn could_be_comment(line: Str) -> Bool { unicode.trim(line).starts_with("#") }

// Returns why the line is refused, or none if it's surely a comment. `account` is the one that it
// has if it also reads as a row.
pub fn doubt_about(line: Str, account: Text?) -> Text? {
  text = unicode.trim(line)

  // What follows a lone CR may be rows, from a file with old Mac line ends.
  if text.has('\r') { return "{csv.ErrorKind.bare_cr.message()}" }

  is_spaced = has_space_after_number_signs(text)
  if account is some(found) { return explain_doubt("the account \"{found}\"", is_spaced) }
  if text.has(',') and not is_spaced { return explain_doubt("a faulty row", is_spaced) }
  none
}

fn has_space_after_number_signs(text: [u8]) -> Bool {
  claim result == is_spaced_note(text)

  text.decode_char(text.skip(0, "#")) is some((char, _)) and char.is_space()
}

// The advice has to clear both reasons for doubt, or a note would only be refused again.
fn explain_doubt(other: Str, is_spaced: Bool) -> Text {
  advice = if is_spaced {
    "end a comment with a period"
  } else {
    "put a space after a comment's # and end it with a period"
  }

  "it could be a comment or {other}. Put an account in quotes, or {advice}"
}
