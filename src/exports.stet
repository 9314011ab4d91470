// Saves an account's proof in a file, if the user agrees.
import io
import ./audit { Audit }
import ./file_names { file_name }
import ./formats
import ./inclusion { Proof }
import ./occupants { Inputs, Occupant, occupant_of }
import ./questions { Questions }

// The export's file has something that mustn't be lost.
pub data Taken { path: Path, occupant: Occupant }

// Returns where the proof was saved, or none if the user didn't agree.
pub fn save_proof(
  edit questions: Questions,
  folder: Path,
  issued: Proof,
  audit: Audit,
  inputs: Inputs,
) -> Path? {
  claim before io.save_private(_, _) { last Questions.confirm returned true }
  claim before io.save_new(_, _, _) { last Questions.confirm returned true }
  claim before io.make_folders(_, _) { last Questions.confirm returned true }
  claim never uses files except [files.read, io.make_folders, io.save_private, io.save_new]

  path: Path = "{folder}/{file_name(issued.account)}"
  is_replacing = io.exists(path)
  question = if is_replacing {
    "{path} exists. Replace it with the proof for \"{issued.account}\"?"
  } else {
    "Save the proof for \"{issued.account}\" as {path}?"
  }

  if not questions.confirm(question) { return none }
  if occupant_of(path, issued.account, audit, inputs) is some(occupant) {
    fail Taken { path, occupant }
  }

  io.make_folders(folder)
  contents = file_text(issued)

  // A file that appeared while the question was open isn't one that the user agreed to replace.
  // A plain `save` would keep the old file's permissions.
  if is_replacing { io.save_private(path, contents) } else { io.save_new(path, contents) }
  path
}

pub fn file_text(issued: Proof) -> Text { "{formats.write_proof(issued)}\n" }
