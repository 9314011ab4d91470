// The ledgers, proofs and accounts that the scenes use. Each ledger stands beside its root.
import ../formats
import ../inclusion { Proof, Share }
import ../node

pub const sample_ledger = "account,balance\nann,1200\nbo,0\nCy & Co/EU,98765\n"
pub const sample_secret = "00112233445566778899aabbccddeeff00112233445566778899aabbccddeeff\n"

// Worked out apart from this program. If it changes, published roots can't be had again.
pub const sample_root = "316c3c43189d3945138d5080a75c7f29f61537ba5bd479a32bacd699155f0e46:99965"
pub const sample_summary = "Accounts: 3\nTotal:    99,965 cents\nRoot:     {sample_root}\n"

pub const ann_is_verified = """
  Verified: "ann" is counted with 1,200 cents, in a total of 99,965 cents.
  Root:     {sample_root}

  """

// The other ledgers have their roots with this secret.
pub const counting_secret = "000102030405060708090a0b0c0d0e0f101112131415161718191a1b1c1d1e1f\n"

pub const plain_ledger = "ann,120000\nbo,3400\ncy,9876500\n"
pub const plain_root = "17fba08351a6acd852b8bf4f07a4b7507b71dc35eb9f308bd9160c8487b453b2:9999900"
pub const plain_summary = "Accounts: 3\nTotal:    9,999,900 cents\nRoot:     {plain_root}\n"

pub const round_ledger =
  "account,balance\nann,120000\nAnn,5\n\"Bo, Inc.\",3400\nissue,0\ncy,9876500\n"

pub const round_root = "71d37bc1d071a29f22a44235e7edbd64c6d553f4911bdd14a2e7e2e67f5a9685:9999905"
pub const round_summary = "Accounts: 5\nTotal:    9,999,905 cents\nRoot:     {round_root}\n"

pub const round_accounts: List<Text> = ["ann", "Ann", "Bo, Inc.", "issue", "cy"]
pub const round_is_verified = """
  Verified: the whole total of 9,999,905 cents is covered by 5 proofs.
  Root:     {round_root}

  """

pub const names_ledger = "Ann Lee,120000\nbo,3400\nCy van Dam,9876500\n"
pub const names_root = "d720f15326dcd864e77ea3068e258cfded4da7b9a9df6d31bb3daa746acdd6e8:9999900"

pub const cent_ledger = "account,balance\nann,120000\nbo,3400\nDi Ng,1\n"
pub const cent_root = "43c4a3cc4df31d74b4c7c0a1ad9ac396bc83ca102f752c6d82a95bb5dca5bb73:123401"
pub const cent_summary = "Accounts: 3\nTotal:    123,401 cents\nRoot:     {cent_root}\n"

pub const cent_bo_proof =
  `{"account":"bo","balance":3400,"left":{"cents":400,"salt":"/gJgbgrZl2MuaoSjmIi3fibr6H9pN`
    + `0Q/V1Wz/+wQobo=","path":[{"side":"right","node":{"sum":63542,"hash":"gRzC8i7QzsNW2S8cvj1`
    + `dBDEGK4KD1N6Wcs9P/bT+Weg="}}]},"right":{"cents":3000,"salt":"yjGOnODD/t0yNlqJgquNJrDq1zw`
    + `ckrWuKaYoQTRI1Ew=","path":[{"side":"left","node":{"sum":56459,"hash":"u7CwhqiVIKoP99ULbq`
    + `JoDoBPSn/yMuhKdlcTHCUOSXk="}},{"side":"left","node":{"sum":0,"hash":"OCthRKOfi2UWnsC/RnS`
    + `NL2sI2oNehhSDE4osh3N1LyA="}}]}}`

// The three proofs below were all issued from this root.
pub const issued_root = "30c10091f14b18be989e175068639b2688af0e6f6275c79a17b9367ffb7660b2:9999900"

pub const root_without_bo =
  "e7062d0d77896b733d9052c485cc49dbc2566a9f0e1020566b02a0d7b401bc3a:9996500"

pub const ann_proof =
  `{"account":"ann","balance":120000,"left":{"cents":109031,"salt":"3OGBKdueRrC15twEPUG8AcK`
    + `WGLlLh+WNvSzuT4JtKyU=","path":[{"side":"right","node":{"sum":2353248,"hash":"GVYJ0xBEd3+`
    + `Vts3bPAaLhQtKKjgkWu5tDiESxTrUmzQ="}},{"side":"left","node":{"sum":2770,"hash":"A68WvwlVs`
    + `vC6sVg76FXlp+jUHNXTbUJHWgJpFkzL1Vk="}}]},"right":{"cents":10969,"salt":"Y5srmYfPLOgd8QM9`
    + `JsAxcjUPwxB53Ww1mBYeWoCYcQs=","path":[{"side":"right","node":{"sum":630,"hash":"2eDjIJyh`
    + `OfyF6nO90rTbiFkfa5FDeZ2YJpZz8wouIA4="}},{"side":"left","node":{"sum":7523252,"hash":"msy`
    + `W3C22+UCAYQGAr5zj1Ofe0Ifgg9y4ovj/pHeOl8I="}}]}}`

pub const bo_proof =
  `{"account":"bo","balance":3400,"left":{"cents":2770,"salt":"oqtqzXzV79IVJEf84a2aZwgO7kZU`
    + `SECOZ2NR11okdVM=","path":[{"side":"right","node":{"sum":2462279,"hash":"AzFoWsBO04pqsAd+`
    + `o+L0oCu3MgukDKzoier18ABNtoo="}}]},"right":{"cents":630,"salt":"Tt5ltYAwpGlqE79QniPhPqT/t`
    + `PhX3li5VFlN2QCqVmI=","path":[{"side":"left","node":{"sum":10969,"hash":"yB3W3L+d5andPNSg`
    + `i6yYbyfUBSJ75vuKfDaixVlB3fI="}},{"side":"left","node":{"sum":7523252,"hash":"msyW3C22+UC`
    + `AYQGAr5zj1Ofe0Ifgg9y4ovj/pHeOl8I="}}]}}`

pub const cy_proof =
  `{"account":"Cy & Co","balance":9876500,"left":{"cents":2353248,"salt":"yh1ePwtQYAU3ubYrD`
    + `WHEPaHIySvlNlPozEJwqbOH67k=","path":[{"side":"left","node":{"sum":109031,"hash":"DEUnkAP`
    + `AmT+2bzZ4n6Pq/bpOUEXsN0Y/UcrTk6JcYSs="}},{"side":"left","node":{"sum":2770,"hash":"A68Wv`
    + `wlVsvC6sVg76FXlp+jUHNXTbUJHWgJpFkzL1Vk="}}]},"right":{"cents":7523252,"salt":"n3JbnwceNN`
    + `cHNpfuF6zs6yceYxZfV8zolNDI3fZk+v8=","path":[{"side":"right","node":{"sum":11599,"hash":"`
    + `WeORTBRrLtIxgi95iy5FCR2xbU3rIyFQ5dmVx/Ley6c="}}]}}`

pub const bo_is_verified = """
  Verified: "bo" is counted with 3,400 cents, in a total of 9,999,900 cents.
  Root:     {issued_root}

  """

pub const cy_is_verified = """
  Verified: "Cy & Co" is counted with 9,876,500 cents, in a total of 9,999,900 cents.
  Root:     {issued_root}

  """

// A proof for 3 cents and its root, as anyone could make them for any account.
pub fn homemade_proof(account: Str) -> (Text, Text) {
  salt: node.Hash = [0; 32]
  made = Proof {
    account,
    balance: 3,
    left: Share { cents: 1, salt, path: [] },
    right: Share { cents: 2, salt, path: [] },
  }

  top = node.parent(node.leaf(account, 1, salt), node.leaf(account, 2, salt)) else panic("3 fits")
  (formats.write_proof(made), formats.write_root(top))
}

pub fn quoted_row(account: Str, cents: Int) -> Text {
  "\"{account.replace("\"", "\"\"")}\",{cents}\n"
}

pub type Holders = List<(Text, u32)> where it.size <= 4

// Accounts whose files could be taken for each other.
pub table Twin | account: Text {
  lower        | "zoë"
  capital      | "Zoë"
  decomposed   | "zoe\u{308}"
  encoded      | "zo%C3%AB"
  long         | "{"z".repeat(300)}o"
  long_capital | "{"z".repeat(300)}O"
}

pub type Twins = List<Twin> where it.size <= 6
