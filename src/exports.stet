// Saves an account's proof in a file, if the user agrees. A batch's files are named here too.
import codec
import io
import sha256
import ./audit { Audit }
import ./formats
import ./inclusion { Proof }
import ./questions { Questions }
import ./sent_proof

const kept_in_names =
  ascii_set_where(c => c is 'a'..='z' | 'A'..='Z' | '0'..='9' | '-' | '_' | '.' | '@')

// Most disks allow 255 bytes in a name.
const max_stem_size = 200

// The files that a session was loaded from.
pub data Inputs { secret: Path, ledger: Path? }

// On a disk that ignores case, Ann's export can find ann's proof in its file.
pub type Occupant = secret | ledger | proof_for(account: Text)

// The export's file has something that mustn't be lost.
pub data Taken { path: Path, occupant: Occupant }

// Returns where the proof was saved, or none if the user didn't agree.
pub fn save_proof(
  edit questions: Questions,
  folder: Path,
  issued: Proof,
  audit: Audit,
  inputs: Inputs,
) -> Path? {
  claim before io.save_private(_, _) { last Questions.confirm returned true }
  claim before io.save_new(_, _, _) { last Questions.confirm returned true }
  claim before io.make_folders(_, _) { last Questions.confirm returned true }
  claim never uses files except [files.read, io.make_folders, io.save_private, io.save_new]

  path: Path = "{folder}/{file_name(issued.account)}"
  is_replacing = io.exists(path) catch e {
    questions.skip_answer()
    fail e
  }

  question = if is_replacing {
    "{path} exists. Replace it with the proof for \"{issued.account}\"?"
  } else {
    "Save the proof for \"{issued.account}\" as {path}?"
  }

  if not questions.confirm(question) { return none }
  if io.is_same_file(path, inputs.secret) { fail Taken { path, occupant: :secret } }
  if inputs.ledger is some(ledger) and io.is_same_file(path, ledger) {
    fail Taken { path, occupant: :ledger }
  }

  if holder_of(path, issued.account, audit) is some(account) and account != issued.account {
    fail Taken { path, occupant: :proof_for(account) }
  }

  io.make_folders(folder)
  contents = file_text(issued)

  // A file that appeared while the question was open isn't one that the user agreed to replace.
  // A plain `save` would keep the old file's permissions.
  if is_replacing { io.save_private(path, contents) } else { io.save_new(path, contents) }
  path
}

pub fn file_text(issued: Proof) -> Text { "{formats.write_proof(issued)}\n" }

// Returns none unless there's a file that can be read as a proof.
fn holder_of(path: Path, exported: Str, audit: Audit) -> Text? {
  if io.stat(path)?.kind != :file { return none }
  holders = sent_proof.possible_holders(io.read(path), audit.root)

  // If there are several, any other holder in the ledger gets the benefit of the doubt.
  holders.first_where(account => account != exported and audit.ledger.find(account) is not none)
    else holders.first()
}

fn file_name(account: Str) -> Text {
  stem = account.percent_encode(kept_in_names)
  if stem.size <= max_stem_size { "{stem}.json" } else { hashed_name(account) }
}

// A long name is cut short, and a hash keeps it apart from the others. No other name has a +.
fn hashed_name(account: Str) -> Text {
  stem = account.percent_encode(kept_in_names)
  digest = codec.hex(sha256.sha256(account))
  "{stem.first_bytes(max_stem_size - digest.size - 1)}+{digest}.json"
}

// Returns a name for each account, which is its export's unless another differs only in case. Then
// neither keeps the plain name, since on some disks Ann.json would open ann's proof.
pub fn names_apart(accounts: [Text]) -> List<Text> {
  var counts = Map<Text, Int>()
  for account in accounts { counts.increment(file_name(account).lower_ascii()) }
  accounts.map(account => {
    name = file_name(account)
    if counts.get(name.lower_ascii()) == 1 { name } else { hashed_name(account) }
  })
}

test file_name {
  "ann@example.com" => "ann@example.com.json"
  "../a b/%ë"       => "..%2Fa%20b%2F%25%C3%AB.json"
}

test "long accounts get short names that differ" {
  long = "é".repeat(300)
  expect file_name(long).size == 205
  expect file_name("{long}a") != file_name("{long}b")
}
