// Keeps the auditor's secret, so that a ledger has the same root in every session.
import codec
import io
import ./blinding { Secret }
import ./formats

pub data Damaged {}

// Makes a secret if there's no file. One that exists is never replaced, even if it's damaged or
// another run has just made it, since a root may have been published from it.
pub fn load(path: Path) -> Secret {
  claim never uses files except [files.read, io.save_new]
  claim before io.save_new(_, saved, _) {
    any Random.bytes(count) returned drawn { count == 32 and saved == "{codec.hex(drawn)}\n".bytes }
  }

  claim if succeeds {
    any io.read(from, _) returned saved {
      from == path and formats.read_hash(saved.trim()) == result
    }
  }

  if not io.exists(path) {
    create(path) catch io.Error { reason: :exists, .. } {}
  }

  load_existing(path)
}

pub fn load_existing(path: Path) -> Secret uses files.read {
  formats.read_hash(io.read(path).trim()) else fail Damaged {}
}

fn create(path: Path) {
  io.save_new(path, "{codec.hex(Random.bytes(32))}\n")
  io.print_error(
    "Made a new secret in {path}. Keep it private. Without it, you can't get this root again."
  )
}
