// What a line that's typed at the prompt asks for.
import unicode

pub type Command =
  | nothing
  | lookup(Text)
  | show_proof(Text)
  | export(Text)  // Even with no account, since in a pipe an answer follows it.
  | issue
  | verify(pasted: List<u8>)
  | root
  | help
  | quit
  | needs_account

// Whether it asks for a yes. In a pipe, the next line is its answer, even if it fails before
// asking.
pub fn Command.takes_answer(self) -> Bool { self is :export(_) | :issue }

pub const help = """
  ACCOUNT          look up an account
  lookup ACCOUNT   the same, for an identifier that looks like a command
  proof ACCOUNT    print the account's inclusion proof
  export ACCOUNT   save that proof in a file, after asking
  issue            save every account's proof and an index of them, after asking
  verify           check a pasted proof against a published root, asking for each
  root             show the ledger's total and the root to publish
  help             show this list
  quit             leave, as Ctrl-D does
  """

pub fn parse(line: [u8]) -> Command {
  text = line.utf8_lossy()
  whole = unicode.trim(text)
  (word, rest) = whole.cut(' ')
  argument = unicode.trim(rest else "")

  // A proof keeps the spaces around it, since it may have been indented, or wrapped in its account.
  match (word, argument) {
    ("", _) => :nothing
    ("issue", "") => :issue
    ("root", "") => :root
    ("help", "") => :help
    ("quit", "") => :quit
    ("lookup" | "proof", "") => :needs_account
    ("lookup", _) => :lookup(argument)
    ("proof", _) => :show_proof(argument)
    ("export", _) => :export(argument)
    ("verify", "") => :verify([])
    ("verify", _) => :verify(line.cut_bytes("verify ").1 else panic("the line has that word"))
    _ if looks_like_proof(whole) => :verify(line)
    else => :lookup(whole)
  }
}

// A brace isn't enough, since some systems put braces around their identifiers.
fn looks_like_proof(line: Str) -> Bool {
  line == "\{" or (line.starts_with("\{") and line.has('"'))
}

test parse {
  " \t"            => :nothing
  " quit "         => :quit
  "Cy & Co"        => :lookup("Cy & Co")
  "root beer"      => :lookup("root beer")
  "lookup  quit"   => :lookup("quit")
  "export Cy & Co" => :export("Cy & Co")
  "export"         => :export("")
  "issue"          => :issue
  "issue 12"       => :lookup("issue 12")
  "verify"         => :verify([])
  `verify {"a `    => :verify(concat([`{"a `]))
  `verify   {"a`   => :verify(concat([`  {"a`]))
  ` {"account":`   => :verify(concat([` {"account":`]))
  "\{3F2504E0}"    => :lookup("\{3F2504E0}")
  "lookup"         => :needs_account
}
