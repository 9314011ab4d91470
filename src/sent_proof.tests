import ./audit { Audit }
import ./ledger_csv
import ./verdicts { Rejection }

// Its account has spaces, escapes, braces, a byte-order mark and characters of each size.
fn sample() -> (Proof, Node) {
  account = "Zoë   \"&\" \{€\u{a0}\u{feff}𝄞\\"
  ledger = ledger_csv.read("ann,1200\n\"{account.replace("\"", "\"\"")}\",34\ncy,98765")
  audit = Audit.of(ledger, [1; 32])
  (audit.proof_for(account) else panic("it has a row"), audit.root)
}

test "a file may be wrapped at any width, even inside a character" {
  (issued, root) = sample()
  (mark, ending) = (each("", "\u{feff}"), each("\n", "\r\n", "\r", "\n\n"))
  exported = "{mark}{formats.write_proof(issued)}"
  for width in 1..=80 {
    lines = exported.bytes.chunks(width).map(line => concat([line, ending]))
    expect proof_in_file(lines.join([]), root) == issued
  }
}

test "a blank line may be anywhere in a file, even if it has spaces" {
  (issued, root) = sample()
  (line, blank) = (formats.write_proof(issued), each("", " ", "\t\u{a0}\r"))
  for at in 0..=line.size {
    // A space isn't text in the middle of a character.
    if not blank.is_empty() and line.bytes[..at].utf8() is none { continue }
    expect proof_in_file(concat([line.bytes[..at], "\n{blank}\n", line.bytes[at..]]), root)
      == issued
  }
}

test "a file may be indented and padded with any kind of space" {
  (issued, root) = sample()
  (mark, space) = (each("", "\u{feff}"), each(" ", "\t", "\u{a0}"))
  lines = json.pretty(formats.write_proof(issued)).lines().map(line => "{space}{line}{space}\n")
  expect proof_in_file(mark + lines.join(""), root) == issued
}

test "a byte-order mark is only ignored at the start of a file" {
  (issued, root) = sample()
  line = formats.write_proof(issued)
  contents = each("\u{feff}\u{feff}{line}", "\n\u{feff}{line}", " \u{feff}{line}", "{line}\u{feff}")
  expect proof_in_file(contents, root) fails Rejection { .. }
}

test "only a file is refused for a second byte-order mark" {
  (issued, root) = sample()
  marked = "\u{feff}\u{feff}{formats.write_proof(issued)}"
  expect proof_in_file(marked, root) fails Rejection { .. }
  expect verified_proof(marked, root) == issued
  expect possible_holders(marked, root) == [issued.account]
}

test "no byte but a space can be added to a file, or put in place of another" {
  (issued, root) = sample()
  line = formats.write_proof(issued)
  byte = each(u8(0), 0x1a, '7', '}', 0x80, 0xc3, 0xff)
  for at in 0..=line.size {
    (before, after) = (line.bytes[..at], line.bytes[at..])
    expect proof_in_file(concat([before, "\n", [byte], after]), root) fails Rejection { .. }
    if after.first() is some(first) and first != byte {
      expect proof_in_file(concat([before, [byte], after[1..]]), root) fails Rejection { .. }
    }
  }
}

test "a file that's empty or cut short isn't verified" {
  (issued, root) = sample()
  line = formats.write_proof(issued)
  for size in 0..line.size {
    expect proof_in_file(line.bytes[..size], root) fails Rejection { .. }
  }

  expect proof_in_file(each("\n \n", "\u{feff}"), root) fails Rejection { .. }
}
