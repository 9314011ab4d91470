// A node of the sum tree, and how its hash is made. Whoever builds a tree and whoever checks a
// proof both go by this, so a change here breaks every root that has been published.
import sha256 { sha256_of }
import ./ledger { Cents, max_cents }

pub type Hash = [u8; 32]

pub data Node { sum: Cents, hash: Hash }

// The first byte that's hashed, which keeps a leaf from passing for a parent.
const leaf_tag: u8 = 0
const parent_tag: u8 = 1

// The salt keeps others from finding the account by hashing guesses.
pub fn leaf(account: Str, cents: Cents, salt: Hash) -> Node {
  claim result.sum == cents and result.hash[..] == sha256_of(leaf_input(account, cents, salt))

  Node { sum: cents, hash: sha256.sha256(leaf_bytes(account, cents, salt)) }
}

// Returns none if the sum would be too large.
pub fn parent(left: Node, right: Node) -> Node? {
  claim (result is none) == (left.sum + right.sum > max_cents)
  claim if result is some(node) { node.sum == left.sum + right.sum }
  claim if result is some(node) { node.hash[..] == sha256_of(parent_input(left, right)) }

  if left.sum > max_cents - right.sum { return none }
  Node { sum: left.sum + right.sum, hash: sha256.sha256(parent_bytes(left, right)) }
}

fn leaf_bytes(account: Str, cents: Cents, salt: Hash) -> List<u8> {
  concat([[leaf_tag], u64(cents).be_bytes(), salt, account])
}

// Both sums are hashed, and not just their total. Otherwise a custodian could show each of two
// holders a smaller sibling, and count only the larger of their balances.
fn parent_bytes(left: Node, right: Node) -> List<u8> {
  concat([[parent_tag], u64(left.sum).be_bytes(), left.hash, u64(right.sum).be_bytes(), right.hash])
}

pub spec fn leaf_input(account: Str, cents: Cents, salt: Hash) -> [u8] {
  [leaf_tag] + u64(cents).be_bytes()[..] + salt[..] + account.bytes
}

pub spec fn parent_input(left: Node, right: Node) -> [u8] {
  [parent_tag]
    + u64(left.sum).be_bytes()[..]
    + left.hash[..]
    + u64(right.sum).be_bytes()[..]
    + right.hash[..]
}
