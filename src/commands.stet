// What a line that's typed at the prompt asks for.
import unicode

pub type Command =
  | nothing
  | lookup(Text)
  | show_proof(Text)
  | export(Text)
  | root
  | help
  | quit
  | needs_account

pub const help = """
  ACCOUNT          look up an account
  lookup ACCOUNT   the same, for an identifier that looks like a command
  proof ACCOUNT    print the account's inclusion proof
  export ACCOUNT   save that proof in a file, after asking
  root             show the ledger's total and the root to publish
  help             show this list
  quit             leave, as Ctrl-D does
  """

pub fn parse(line: Str) -> Command {
  whole = unicode.trim(line)
  (word, rest) = whole.cut(' ')
  argument = unicode.trim(rest else "")
  match (word, argument) {
    ("", _) => :nothing
    ("root", "") => :root
    ("help", "") => :help
    ("quit", "") => :quit
    ("lookup" | "proof" | "export", "") => :needs_account
    ("lookup", _) => :lookup(argument)
    ("proof", _) => :show_proof(argument)
    ("export", _) => :export(argument)
    else => :lookup(whole)
  }
}

test parse {
  " \t"            => :nothing
  " quit "         => :quit
  "Cy & Co"        => :lookup("Cy & Co")
  "root beer"      => :lookup("root beer")
  "lookup  quit"   => :lookup("quit")
  "export Cy & Co" => :export("Cy & Co")
  "lookup"         => :needs_account
}
