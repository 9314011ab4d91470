import json
import ./formats
import ./inclusion { Proof }

fn expect_unfinished_until_last(lines: [Str]) {
  var paste = Paste.new()
  for at, line in lines {
    expect paste.is_unfinished() == (at > 0)
    paste.add(line)
  }

  expect not paste.is_unfinished()
  expect paste.bytes == concat([lines.join("\n"), "\n"])
}

test "a proof that's spread over lines is unfinished until its last" (shown: Proof) {
  sent = Proof { ..shown, account: shown.account + each("", "\{", "}", `"}`, `\`) }
  expect_unfinished_until_last(json.pretty(formats.write_proof(sent)).lines())
}

test "no kind of space around a line changes where a paste ends" {
  space = each(" ", "\t", "\u{a0}")
  lines = ["\{", "\"a", "b\"", "}"].map(line => "{space}{line}{space}")
  expect_unfinished_until_last(lines.map(line => line[..]))
}
