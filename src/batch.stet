// Saves every account's proof in one folder, and then an index of them, if the user agrees.
import csv
import io
import ./audit { Audit }
import ./exports
import ./messages { proofs }
import ./questions { Questions }

const index_name = "index.csv"

// The folder holds something that isn't of this batch.
pub data NotEmpty {}

// Returns false if the user didn't agree.
pub fn issue(edit questions: Questions, path: Path, audit: Audit) -> Bool {
  require_empty(path) catch e {
    questions.skip_answer()
    fail e
  }

  if not questions.confirm("Save {proofs(audit.ledger.rows.size)} in {path}?") { return false }
  folder = io.Folder.open_or_create(path)

  // Two issues take turns, so the second finds the folder full. A disk with no locks still gets no
  // index for a mixed batch, since the files are counted before that's saved.
  _lock = some(folder.lock()) catch io.Error { reason: :unsupported, .. } { none }

  // A file may have appeared while the question was open.
  require_empty(path)
  save_batch(folder, audit)
  true
}

fn require_empty(path: Path) {
  names = io.list_names(path) catch io.Error { reason: :missing, .. } { return }
  if not names.is_empty() { fail NotEmpty {} }
}

fn save_batch(folder: io.Folder, audit: Audit) {
  rows = audit.ledger.rows
  names = exports.names_apart(rows.map(row => row.account))
  var index = "account,file\n"
  for at, row in rows {
    issued = audit.proof_for(row.account) else panic("every account has a proof")
    folder.save_new(names[at], exports.file_text(issued), durable: false)
    csv.add_exact_row(edit index, [row.account, names[at]], ',', :lf)
  }

  // One sync is far quicker than one for each proof. It has to come before the index, which says
  // that they're all there.
  folder.sync_tree()
  if folder.list_names().size != rows.size { fail NotEmpty {} }
  save_index(folder, index)
}

// A save can fail after its file has got its name, if the folder can't be synced.
fn save_index(folder: io.Folder, index: Str) {
  folder.save_new(index_name, index) catch e {
    if e.reason != :exists { folder.remove(index_name, durable: false) }
    fail e
  }
}
