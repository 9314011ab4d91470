import codec

// These hashes were worked out with Python's hashlib.
test "hashes are made as they always have been" {
  ann = leaf("ann", 1200, [7; 32])
  both = parent(ann, leaf("bo", 34, [9; 32])) else panic("the sum fits")
  expect codec.hex(ann.hash) == "6d1a7d917cef5d462803ecef5bb21a9b1b8996e8677e45f34031ee7ccd9ebfb2"
  expect codec.hex(both.hash) == "06c303e512aaaad7f1f0b0a2db78a2c21d94d084fcd4fcff311186f47ae2627e"
  expect both.sum == 1234
}

test "a sum that's too large has no node" {
  expect parent(leaf("ann", max_cents, [0; 32]), leaf("bo", 1, [0; 32])) is none
}
