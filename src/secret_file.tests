import system { FakeDisk }

with Fs, Disk, FileInfo, FileControl = FakeDisk.new()

test "a new secret is 32 bytes just as the system drew them, and loads again" (drawn: Secret) {
  Random.bytes.answer_next(copy drawn[..])
  expect load("secret") == drawn
  expect load("secret") == drawn
  expect Random.bytes.calls.map(call => call.args.n) == [32]
}

test "a damaged secret is never used or replaced" {
  saved = each("", "\n", "ab".repeat(31), "ab".repeat(33), "{"ab".repeat(31)}ag")
  io.save("secret", saved)
  expect load("secret") fails Damaged {}
  expect io.read_text("secret") == saved
}
