// Splits each balance into two salted shares, in a way that only the secret's holder can repeat.
import sha256
import ./ledger { Cents, Ledger }
import ./node { Hash }

pub type Secret = [u8; 32]

pub data Portion { cents: Cents, salt: Hash }

pub data Split { left: Portion, right: Portion }

type Purpose = amount | left_salt | right_salt

// Returns a split for each of the ledger's rows.
pub fn split_balances(ledger: Ledger, key: Secret) -> List<Split> {
  claim result.size == ledger.rows.size
  claim every at, row in ledger.rows { result[at].left.cents + result[at].right.cents == row.cents }
  claim every at, row in ledger.rows {
    if row.cents >= 2 {
      result[at].left.cents < row.cents and result[at].right.cents < row.cents
    }
  }

  seed = seed_for(ledger, key)
  ledger.rows.map(row => split(seed, row.account, row.cents))
}

// The seed depends on the whole ledger, so the next ledger's leaves can't be matched to this one's
// even if the secret is used again. It doesn't depend on the order of the rows.
fn seed_for(ledger: Ledger, key: Secret) -> Hash {
  var mac = sha256.Hmac.new(key)
  for row in ledger.rows.sorted_by(row => row.account[..]) {
    mac.add(concat([u64(row.cents).be_bytes(), u64(row.account.size).be_bytes(), row.account]))
  }

  mac.digest().to_send()
}

fn split(seed: Hash, account: Str, balance: Cents) -> Split {
  left_cents = part_of(balance, draw(seed, :amount, account).load_le64(0))
  Split {
    left: Portion { cents: left_cents, salt: draw(seed, :left_salt, account) },
    right: Portion { cents: balance - left_cents, salt: draw(seed, :right_salt, account) },
  }
}

// Leaves at least a cent on each side, if there are two, so that neither share is the balance.
fn part_of(balance: Cents, chance: u64) -> Cents {
  if balance < 2 { Int(chance % u64(balance + 1)) } else { 1 + Int(chance % u64(balance - 1)) }
}

fn draw(seed: Hash, purpose: Purpose, account: Str) -> Hash {
  sha256.hmac_bytes(seed, "{purpose.name}:{account}")
}
