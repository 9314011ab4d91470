// Verifies a batch: a folder of proofs, which between them have to cover a root's whole total.
import io
import system
import ./coverage { Coverage, are_of_different_accounts }
import ./formats
import ./messages { cents, proofs, quoted }
import ./node { Node }
import ./sent_proof { proof_in_file }
import ./verdicts { Rejection, not_verified }

// Prints the verdict, and returns true if the batch passes. Nothing is printed until every file has
// been read, so that one that can't be read never looks like a forgery.
pub fn verify(folder: Path, root: Node) -> Bool uses files.read, Console, Stderr {
  claim (succeeds and result) == print_covered called
  claim if not (succeeds and result) { io.printed() == [] }
  claim before print_covered(covered, count) {
    covered.root == root
      and last proof_names(folder) returned names
      and count == names.size
      and proof_in_file never failed
  }

  claim before Coverage.add(_, _, shown) {
    last io.read returned contents and shown == proof_in_file(contents, root)
  }

  names = proof_names(folder)
  if names.is_empty() {
    not_verified("there are no proofs.").print()
    return false
  }

  var covered = Coverage.new(root), rejections = List<Rejection>()
  for at, name in names {
    invariant if rejections.is_empty() { covered.counted.size == at and proof_in_file never failed }

    covered.add(name, proof_in_file(io.read("{folder}/{name}"), root)) catch Rejection(rejection) {
      rejections.push(not_verified("{quoted(name)}: {rejection.reason}"))
    }
  }

  if covered.cents != root.sum {
    rejections.push(
      not_verified("the proofs cover {covered.cents.with_commas()} of {cents(root.sum)}.")
    )
  }

  for rejection in rejections { rejection.print() }
  if not rejections.is_empty() { return false }

  print_covered(covered, names.size)
  true
}

fn print_covered(covered: Coverage, count: Size) {
  proved require count > 0 and count == covered.counted.size
  proved require every shown in covered.counted { shown.verify(covered.root) == :verified }
  proved require are_of_different_accounts(covered.counted)
  proved require covered.counted.sum(shown => shown.balance) == covered.root.sum

  total = cents(covered.root.sum)
  Console.print("Verified: the whole total of {total} is covered by {proofs(count)}.")
  Console.print("Root:     {formats.write_root(covered.root)}")
}

// The names of the files to judge, in byte order. That isn't the order of their text if one isn't
// UTF-8.
fn proof_names(folder: Path) -> List<Text> {
  io.list_names(folder)
    .filter(name => name.ends_with(".json") and not is_other_than_file("{folder}/{name}"))
    .sorted_by(name => system.raw_name_bytes(name))
}

// This is false of a broken link, so that it's reported as a file that can't be read.
fn is_other_than_file(path: Path) -> Bool { io.stat(path) is some(found) and found.kind != :file }
