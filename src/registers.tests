test "a register is shared with its latest partners alone" {
  var registers = Registers.new()
  registers.share("monuments", ["tax", "trade"])
  registers.share("monuments", ["trade"])
  expect registers.is_shared_with("monuments", "trade")
  expect not registers.is_shared_with("monuments", "tax")
  expect not registers.is_shared_with("land", "trade")
}
