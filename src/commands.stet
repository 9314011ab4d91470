// What a line that's typed at the prompt asks for.
import unicode

pub type Command =
  | nothing
  | lookup(Text)
  | show_proof(Text)
  | export(Text)  // Even with no account, since in a pipe an answer follows it.
  | issue
  | verify(pasted: Text)
  | root
  | help
  | quit
  | needs_account

pub const help = """
  ACCOUNT          look up an account
  lookup ACCOUNT   the same, for an identifier that looks like a command
  proof ACCOUNT    print the account's inclusion proof
  export ACCOUNT   save that proof in a file, after asking
  issue            save every account's proof and an index of them, after asking
  verify           check a pasted proof against a published root, asking for each
  root             show the ledger's total and the root to publish
  help             show this list
  quit             leave, as Ctrl-D does
  """

pub fn parse(line: Str) -> Command {
  whole = unicode.trim(line)
  (word, rest) = whole.cut(' ')
  argument = unicode.trim(rest else "")

  // A proof keeps the spaces at the end, since it may have been wrapped in its account.
  (_, padding) = unicode.split_suffix_where(line, char => char.is_space())
  match (word, argument) {
    ("", _) => :nothing
    ("issue", "") => :issue
    ("root", "") => :root
    ("help", "") => :help
    ("quit", "") => :quit
    ("lookup" | "proof", "") => :needs_account
    ("lookup", _) => :lookup(argument)
    ("proof", _) => :show_proof(argument)
    ("export", _) => :export(argument)
    ("verify", "") => :verify("")
    ("verify", _) => :verify(argument + padding)
    _ if looks_like_proof(whole) => :verify(whole + padding)
    else => :lookup(whole)
  }
}

// A brace isn't enough, since some systems put braces around their identifiers.
fn looks_like_proof(line: Str) -> Bool {
  line == "\{" or (line.starts_with("\{") and line.has('"'))
}

test parse {
  " \t"            => :nothing
  " quit "         => :quit
  "Cy & Co"        => :lookup("Cy & Co")
  "root beer"      => :lookup("root beer")
  "lookup  quit"   => :lookup("quit")
  "export Cy & Co" => :export("Cy & Co")
  "export"         => :export("")
  "issue"          => :issue
  "issue 12"       => :lookup("issue 12")
  "verify"         => :verify("")
  `verify {"a `    => :verify(`{"a `)
  `{"account":`    => :verify(`{"account":`)
  "\{3F2504E0}"    => :lookup("\{3F2504E0}")
  "lookup"         => :needs_account
}
