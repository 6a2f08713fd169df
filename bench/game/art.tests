import random

test "the atlases have about 6,000 frames each" {
  var rng = random.new(each(0..4))
  expect 5000 < packed(edit rng, 2048).size < 7000
}
