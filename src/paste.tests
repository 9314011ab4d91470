import json
import ./formats
import ./inclusion { Proof }
import ./wrapping

// Expects the paste to be unfinished until its last line, and returns its plainest reading.
fn gathered(lines: [Str]) -> Text {
  var paste = Paste.new()
  for at, line in lines {
    expect paste.is_unfinished() == (at > 0)
    paste.add(line)
  }

  expect not paste.is_unfinished()
  wrapping.readings(paste.bytes).last() else panic("it's text")
}

test "a proof that's spread over lines is unfinished until its last" (shown: Proof) {
  account = shown.account + each("", "\{", "}", `"}`, `\`)
  sent = Proof { ..shown, account }
  expect formats.read_proof(gathered(json.pretty(formats.write_proof(sent)).lines())) == sent
}

test "any kind of space may indent or pad a line, but one in quotes is kept" {
  space = each(" ", "\t", "\u{a0}")
  lines = ["{space}\{{space}", "{space}\"a{space}", "{space}b\"{space}", "{space}}{space}"]
  expect gathered(lines.map(line => line[..])) == "\{\"a{space}{space}b\"}"
}
