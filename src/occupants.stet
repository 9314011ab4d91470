// Finds what an export mustn't replace, even after a yes.
import io
import ./audit { Audit }
import ./sent_proof

// The files that a session was loaded from.
pub data Inputs { secret: Path, ledger: Path? }

// On a disk that ignores case, Ann's export can find ann's proof in its file.
pub type Occupant = secret | ledger | proof_for(account: Text)

// Returns none if this account's export may replace whatever is at the path.
pub fn occupant_of(path: Path, exported: Str, audit: Audit, inputs: Inputs) -> Occupant?
    uses files.read {
  if io.is_same_file(path, inputs.secret) { return :secret }
  if inputs.ledger is some(ledger) and io.is_same_file(path, ledger) { return :ledger }
  holder = try holder_of(path, exported, audit)
  if holder == exported { none } else { :proof_for(holder) }
}

// Returns none unless there's a file that can be read as a proof.
fn holder_of(path: Path, exported: Str, audit: Audit) -> Text? {
  if io.stat(path)?.kind != :file { return none }
  holders = sent_proof.possible_holders(io.read(path), audit.root)

  // If there are several, any other holder in the ledger gets the benefit of the doubt.
  holders.first_where(account => account != exported and audit.ledger.find(account) is not none)
    else holders.first()
}
