import unicode

fn reasons_for(contents: [u8]) -> List<Text> {
  _ = read(contents) catch refused { return refused.reasons() }
  []
}

test "a spreadsheet's file is read, and its rows keep their numbers" {
  ledger = read("\u{feff}Account,Balance\r\n ann , 1200\r\n\r\n\"Bo, Inc.\",0\r\nzoë,34")
  expect ledger.rows == [
    Row { number: 2, account: "ann", cents: 1200 },
    Row { number: 4, account: "Bo, Inc.", cents: 0 },
    Row { number: 5, account: "zoë", cents: 34 },
  ]
}

test "the header is optional, and only the first row can be one" {
  expect read("ann,5\n").total == 5
  expect reasons_for("ann,5\naccount,balance\n").size == 1
  expect reasons_for("account,balance\naccount,balance\nann,5\n").size == 1
}

test "a ledger needs an account" {
  expect reasons_for(each("", "\n \n", "account,balance\n", "#", "# a\n\naccount,balance\n# b\n"))
    == ["it has no accounts"]
}

test "a balance is a whole number of cents" {
  balance = each("", "12.50", "1e3", "$5", "\"1,000\"", "1_000", "9223372036854775808")
  expect reasons_for("ann,{balance}")
    == [`row 1: the balance of "ann" isn't a whole number of cents from 0 to 9223372036854775807`]
}

test "one unreadable row refuses a ledger that's otherwise sound" {
  expect reasons_for("ann,5\n,6\n") == ["row 2: the account is blank"]
}

test "every kind of offending row is named at once, in order" {
  lines = "ann,5\nbo,-1\n\"cy,2\n\"ann \",3\ndi\ned,1,000\nf\u{1b}y,4\ngus,{max_cents}\n"
  expect reasons_for(concat([lines, [0xff], ",1"])) == [
    `row 2: "bo" has a negative balance, -1`,
    "row 3: a quote isn't closed",
    `row 4: "ann" is already in row 1`,
    "row 5: expected 2 cells, account and balance, but found 1",
    "row 6: expected 2 cells, account and balance, but found 3",
    "row 7: the account has a control character",
    `row 8: "gus" takes the total past 9223372036854775807 cents`,
    "row 9: it isn't UTF-8",
  ]
}

table Padding | text: Str {
  bare        | ""
  space       | " "
  tab         | "\t"
  no_break    | "\u{a0}"
  ideographic | "\u{3000}"
}

test "no kind of space around a cell hides a repeat, or spoils a balance" {
  before = each(Padding.all).text
  after = each(Padding.all).text
  expect reasons_for("ann,5\n{before}ann{after},6") == [`row 2: "ann" is already in row 1`]
  expect reasons_for("ann,5\n\"{before}ann{after}\",6") == [`row 2: "ann" is already in row 1`]
  expect reasons_for("\"{before}{after}\",6") == ["row 1: the account is blank"]
  expect read("ann,{before}5{after}").total == 5
}

table Note      | text: Str {
  bare          | "#"
  rule          | "##########"
  comma         | "# Exported 2027-01-07, before opening"
  open_quote    | "# Zoë's note, \"unfinished"
  like_header   | "# account,balance"
  heading       | "## Retail, savings"
  one_word      | "#checked"
  three_cells   | "# Total,9,999"
  ends_in_point | "# Exported January 7, 2027."
  control       | "#\u{1b}\ta"
}

test "a comment is skipped wherever it is, and counts as a line" {
  note = each(Padding.all).text + each(Note.all).text
  end = each("\n", "\r\n")
  lines = [note, "", "account,balance", note, "ann,5", note, "bo,6", note]
  contents = each("", "\u{feff}") + lines.join(end) + each("", end)
  expect read(contents).rows
    == [Row { number: 5, account: "ann", cents: 5 }, Row { number: 7, account: "bo", cents: 6 }]
}

test "a comment doesn't let a header come after a row" {
  expect reasons_for("ann,5\n# Page 2\naccount,balance\n").map(reason => "{reason.cut(':').0}")
    == ["row 3"]
}

test "a comment has to be UTF-8" {
  expect reasons_for(concat(["ann,5\n# Zo", [0xeb], "\n"])) == ["row 2: it isn't UTF-8"]
}

test "a # later in a line starts no comment" {
  expect read("unit#4,250\n\"#7\",500").rows.map(row => row.account) == ["unit#4", "#7"]
  expect reasons_for("ann,120000 # checked")
    == [`row 1: the balance of "ann" isn't a whole number of cents from 0 to 9223372036854775807`]
}

const add_period = "end a comment with a period"
const add_space_and_period = "put a space after a comment's # and end it with a period"

// Rewords a note as its refusal says to.
fn as_advised(note: Str, reason: Str) -> Text {
  if reason.ends_with(add_period) { return "{note}." }
  expect reason.ends_with(add_space_and_period)
  (before, some(after)) = note.cut('#') else panic("a note has a #")
  "{before}# {after}."
}

test "a line that could be a comment or an account is neither dropped nor counted" {
  (account, advice) = each(
    ("#7", add_space_and_period),
    ("#", add_space_and_period),
    ("# 7", add_period),
    ("# Exported January 7", add_period),
  )
  line = "{each(Padding.all).text}{account},{each("500", " 2027", "0", "-5", "\"5\"")}"
  reason = "row 1: it could be a comment or the account \"{account}\". Put an account in quotes, or {advice}"
  expect reasons_for("{line}\naccount,balance\nann,5\n") == [reason]
  expect read("{as_advised(line, reason)}\naccount,balance\nann,5\n").total == 5
}

// What rows and notes are made of, and mistyped with.
table Scrap   | text: Str {
  number_sign | "#"
  space       | " "
  tab         | "\t"
  no_break    | "\u{a0}"
  comma       | ","
  quote       | "\""
  period      | "."
  minus       | "-"
  number      | "1042"
  word        | "zoë"
}

type Scraps = List<Scrap> where it.size <= 6

fn text_of(scraps: [Scrap]) -> Text { scraps.map(scrap => "{scrap.text}").join("") }

test "whatever is typed as its balance, a row is counted or named" (
  padding: Padding,
  start: Scraps,
  typed: Scraps,
) {
  // README.md warns of an account that has a space right after the # that it starts with.
  account = text_of(start.filter(scrap => not unicode.trim(scrap.text).is_empty()))
  contents = "ann,5\n{padding.text}{each("", "#", "##")}{account},{text_of(typed)}\n"
  ledger = read(contents) catch refused {
    expect refused.reasons().map(reason => "{reason.cut(':').0}") == ["row 2"]
    return
  }

  expect ledger.rows.size == 2
}

test "any note is accepted, at the latest once its refusal's advice is followed" (
  padding: Padding,
  words: Scraps,
) {
  var note = "{padding.text}#{text_of(words)}{each("", ", 2027")}"
  if reasons_for("ann,5\n{note}") is [reason] { note = as_advised(note, reason) }
  expect read("ann,5\n{note}").rows == [Row { number: 1, account: "ann", cents: 5 }]
}

// The rest writes files from generated lines, and knows from those what reading should give.

// There are few, so that they often repeat.
table Holder | account: Str {
  ann        | "ann"
  other_ann  | "Ann"
  company    | `"Bo", Inc.`
  accented   | "zoë"
  numbered   | "#7"
  like_title | "account"
}

table Flaw    | bytes: List<u8> {
  one_cell    | concat(["cy"])
  three_cells | concat(["cy,1,000"])
  no_account  | concat([",5"])
  no_balance  | concat(["cy,"])
  fraction    | concat(["cy,12.50"])
  open_quote  | concat(["\"cy,5"])
  lone_return | concat(["cy,5\rdi,6"])
  control     | concat(["c\u{1b}y,5"])
  not_utf8    | concat([[0xff], ",5"])
  note_or_row | concat(["#7,5"])
}

data Layout { padding: Padding, is_quoted: Bool, ends_in_crlf: Bool }

type Written = entry(Holder, Int, Layout) | blank(Layout) | comment(Note, Layout) | flawed(Flaw)

fn Layout.cell(self, text: Str) -> Text {
  padded = "{@padding.text}{text}{@padding.text}"
  needs_quotes = text.has(',') or text.starts_with("#")
  if @is_quoted or needs_quotes { "\"{padded.replace("\"", "\"\"")}\"" } else { padded }
}

fn Layout.line(self, text: Str) -> List<u8> {
  concat([text, if @ends_in_crlf { "\r" } else { "" }])
}

fn Layout.entry(self, account: Str, balance: Str) -> List<u8> {
  @line("{@cell(account)},{@cell(balance)}")
}

fn file_of(header_layout: Layout?, lines: [List<u8>], has_last_break: Bool) -> List<u8> {
  var all = List<List<u8>>()
  if header_layout is some(layout) { all.push(layout.entry("Account", "BALANCE")) }
  all.extend(lines)
  if has_last_break { all.push([]) }
  all.join("\n".bytes)
}

test "each line of a sound file is counted once, with its own amount" (
  header_layout: Layout?,
  first: (Holder, u32, Layout),
  rest: List<(Holder, u32, Layout)?>,
  has_last_break: Bool,
) {
  var lines = List<List<u8>>(), rows = List<Row>()
  for at, written in [some(first)] + rest {
    if written is some((holder, cents, layout)) {
      account = "{holder.account} {at}"
      lines.push(layout.entry(account, "{cents}"))
      rows.push(Row { number: lines.size + Int(header_layout is not none), account, cents })
    } else {
      lines.push([])
    }
  }

  ledger = read(file_of(header_layout, lines, has_last_break))
  expect ledger.rows == rows
  expect ledger.total == rows.sum(row => row.cents)
}

test "a file's offending lines are all named, and no others" (
  header_layout: Layout?,
  written: List<Written>,
  has_last_break: Bool,
) {
  var lines = List<List<u8>>(), seen = List<Holder>(), total: i128 = 0, offending = List<Text>()
  for at, line in written {
    name = "row {at + 1 + Int(header_layout is not none)}"
    match line {
      :blank(layout) => lines.push(layout.line(if layout.is_quoted { " \t" } else { "" }))
      :comment(note, layout) => lines.push(layout.line(layout.padding.text + note.text))
      :flawed(flaw) => {
        lines.push(flaw.bytes)
        offending.push(name)
      }
      :entry(holder, cents, layout) => {
        lines.push(layout.entry(holder.account, "{cents}"))
        if seen.has(holder) { offending.push(name) }
        if cents < 0 or total + cents > max_cents { offending.push(name) } else { total += cents }
        seen.push(holder)
      }
    }
  }

  reasons = reasons_for(file_of(header_layout, lines, has_last_break))
  if seen.is_empty() and offending.is_empty() {
    expect reasons == ["it has no accounts"]
  } else {
    expect reasons.map(reason => "{reason.cut(':').0}") == offending
  }
}

table LineEnd | text: Str {
  lf          | "\n"
  cr_lf       | "\r\n"
  cr          | "\r"
  cr_cr_lf    | "\r\r\n"
}

type Seen = row(u32) | note(Note) | gap

test "however its lines end, a ledger counts every row or names the line that has it" (
  lines: List<(Seen, LineEnd)>,
) {
  var contents = "first,0\n", total = 0, number = 2, filled = Map<Int, Int>()
  for at, (seen, end) in lines {
    match seen {
      :row(cents) => {
        contents.add("holder {at},{cents}")
        total += cents
      }
      :note(note) => contents.add(note.text)
      :gap => contents.add(" ")
    }

    if seen is not :gap { filled.increment(number) }
    contents.add(end.text)
    if end != :cr { number += 1 }
  }

  crowded = filled.filter_map((row, count) => if count > 1 { some("row {row}") } else { none })
  expect reasons_for(contents).map(reason => "{reason.cut(':').0}") == crowded
  if crowded.is_empty() { expect read(contents).total == total }
}

fn outcome_of(contents: [u8]) -> (List<Row>, List<Text>) {
  ledger = read(contents) catch refused { return ([], refused.reasons()) }
  (ledger.rows, [])
}

fn Written.bytes(self) -> List<u8> {
  match self {
    :entry(holder, cents, layout) => layout.entry(holder.account, "{cents}")
    :blank(layout) => layout.line("")
    :comment(note, layout) => layout.line(note.text)
    :flawed(flaw) => flaw.bytes
  }
}

// A none is a byte-order mark.
type Lead = List<Padding?> where it.size <= 5

test "byte-order marks among the spaces that start its lines make no difference to a ledger" (
  first: (Lead, Layout),
  rest: List<(Lead, Written)>,
) {
  lines = [(first.0, first.1.entry("account", "balance"))]
    + rest.map(((lead, written)) => (lead, written.bytes()))
  var plain = List<u8>(), marked = List<u8>()
  for (lead, line) in lines {
    for padding in lead {
      plain.extend(padding?.text else "")
      marked.extend(padding?.text else "\u{feff}")
    }

    plain.extend(concat([line, "\n"]))
    marked.extend(concat([line, "\n"]))
  }

  expect outcome_of(marked) == outcome_of(plain)
}
