// Saves every account's proof in one folder, and then an index of them, if the user agrees.
import csv
import io
import ./audit { Audit }
import ./exports
import ./file_names
import ./messages { proofs }
import ./questions { Questions }

const index_name = "index.csv"

// The folder holds something that isn't of this batch.
pub data NotEmpty {}

// Returns false if the user didn't agree.
pub fn issue(edit questions: Questions, path: Path, audit: Audit) -> Bool {
  claim before io.Folder.open_or_create(_) { last Questions.confirm returned true }
  claim before save_batch(_, _) { last Questions.confirm returned true }
  claim Questions.confirm.calls.size <= 1
  claim (succeeds and result) == save_batch returned _
  claim never uses files except [files.read, io.Folder.open_or_create, io.Folder.lock, save_batch]

  require_empty(path)
  if not questions.confirm("Save {proofs(audit.ledger.rows.size)} in {path}?") { return false }
  folder = io.Folder.open_or_create(path)

  // Two issues take turns, so the second finds the folder full. A disk with no locks still gets no
  // index for a mixed batch, since the files are counted before that's saved.
  _lock = some(folder.lock()) catch io.Error { reason: :unsupported, .. } { none }

  // A file may have appeared while the question was open.
  require_empty(path)
  save_batch(folder, audit)
  true
}

fn require_empty(path: Path) {
  names = io.list_names(path) catch io.Error { reason: :missing, .. } { return }
  if not names.is_empty() { fail NotEmpty {} }
}

fn save_batch(folder: io.Folder, audit: Audit) {
  // No file is replaced, and none is removed but an index that this call tried to save.
  claim never uses files except [
    files.read,
    io.Folder.save_new,
    io.Folder.sync_tree,
    io.Folder.remove,
  ]
  claim before io.Folder.remove(_, name, _) { name == index_name and io.Folder.save_new failed _ }

  // The index comes after every account's proof has been saved and synced.
  claim before exports.file_text(issued) { issued.verify(audit.root) == :verified }
  claim before save_index(_, _) {
    io.Folder.save_new never failed
      and (after io.Folder.save_new returned _ { io.Folder.sync_tree returned _ })
      and every row in audit.ledger.rows { has_saved_proof(row.account) }
  }

  rows = audit.ledger.rows
  names = file_names.names_apart(rows.map(row => row.account))
  var index = "account,file\n"
  for at, row in rows {
    invariant every done in 0..at { has_saved_proof(rows[done].account) }

    issued = audit.proof_for(row.account) else panic("every account has a proof")
    folder.save_new(names[at], exports.file_text(issued), durable: false)
    csv.add_exact_row(edit index, [row.account, names[at]], ',', :lf)
  }

  // One sync is far quicker than one for each proof. It has to come before the index, which says
  // that they're all there.
  folder.sync_tree()
  if folder.list_names().size != rows.size { fail NotEmpty {} }
  save_index(folder, index)
}

spec fn has_saved_proof(account: Str) -> Bool {
  any exports.file_text(issued) returned text {
    issued.account == account
      and any io.Folder.save_new(_, _, saved, _, _) returned _ { saved == text.bytes }
  }
}

// A save can fail after its file has got its name, if the folder can't be synced.
fn save_index(folder: io.Folder, index: Str) {
  folder.save_new(index_name, index) catch e {
    if e.reason != :exists { folder.remove(index_name, durable: false) }
    fail e
  }
}
