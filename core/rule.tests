const oil = Amount("oil", 80)
const scaled = Rule { name: "oil", from: Amount("butter", 100), to: [oil] }
const batched = Rule { ..scaled, in_batches: true }

test "a ratio is scaled, and rounded up" {
  expect scaled.takes(oil, 0) == 0
  expect scaled.takes(oil, 250) == 200
  expect scaled.takes(oil, 251) == 201
  expect scaled.covers(oil, 199, 250) == 248
  expect scaled.covers(oil, 999, 250) == 250
}

test "a batch is never split" {
  expect batched.takes(oil, 200) == 160
  expect batched.takes(oil, 201) == 240
  expect batched.covers(oil, 239, 250) == 200
  expect batched.covers(oil, 79, 1) == 0
}

test "the largest quantities don't overflow" {
  most = Int.max_value()
  expect scaled.covers(oil, most, most) == most
  expect scaled.takes(Amount("oil", 200), most) == i128(most) * 2
}

test "a context needs every required tag, and no forbidden one" {
  rule = Rule { ..scaled, only_if: ["baking", "sweet"], unless: ["pastry", "frosting"] }
  expect rule.suits(["sweet", "baking", "vegan"])
  expect not rule.suits(["baking"])
  expect not rule.suits(["baking", "sweet", "frosting"])
  expect scaled.suits([])
}
