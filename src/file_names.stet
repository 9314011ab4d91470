// Names the file that an account's proof is saved in, alone or in a batch.
import codec
import sha256

const kept_in_names =
  ascii_set_where(c => c is 'a'..='z' | 'A'..='Z' | '0'..='9' | '-' | '_' | '.' | '@')

// Most disks allow 255 bytes in a name.
const max_stem_size = 200

pub fn file_name(account: Str) -> Text {
  stem = account.percent_encode(kept_in_names)
  if stem.size <= max_stem_size { "{stem}.json" } else { hashed_name(account) }
}

// A long name is cut short, and a hash keeps it apart from the others. No other name has a +.
fn hashed_name(account: Str) -> Text {
  stem = account.percent_encode(kept_in_names)
  digest = codec.hex(sha256.sha256(account))
  "{stem.first_bytes(max_stem_size - digest.size - 1)}+{digest}.json"
}

// Returns a name for each account, which is its export's unless another differs only in case. Then
// neither keeps the plain name, since on some disks Ann.json would open ann's proof.
pub fn names_apart(accounts: [Text]) -> List<Text> {
  var counts = Map<Text, Int>()
  for account in accounts { counts.increment(file_name(account).lower_ascii()) }
  accounts.map(account => {
    name = file_name(account)
    if counts.get(name.lower_ascii()) == 1 { name } else { hashed_name(account) }
  })
}

test file_name {
  "ann@example.com" => "ann@example.com.json"
  "../a b/%ë"       => "..%2Fa%20b%2F%25%C3%AB.json"
}

test "long accounts get short names that differ" {
  long = "é".repeat(300)
  expect file_name(long).size == 205
  expect file_name("{long}a") != file_name("{long}b")
}
