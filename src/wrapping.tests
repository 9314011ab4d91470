import json
import ./formats
import ./inclusion { Proof }

fn plainest_reading(lines: Str) -> Text {
  unindented("{lines}\n").flat_map(layout => unwrapped(layout)).last() else panic("it's text")
}

test "a proof that's spread over lines reads back" (shown: Proof) {
  sent = Proof { ..shown, account: shown.account + each("", "\{", "}", `"}`, `\`) }
  expect formats.read_proof(plainest_reading(json.pretty(formats.write_proof(sent)))) == sent
}

test "any kind of space may indent or pad a line, but one in quotes is kept" {
  space = each(" ", "\t", "\u{a0}")
  lines = ["\{", "\"a", "b\"", "}"].map(line => "{space}{line}{space}")
  expect plainest_reading(lines.join("\n")) == "\{\"a{space}{space}b\"}"
}
