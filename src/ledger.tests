test "a grant is all or nothing" {
  var ledger = Ledger.new(4)
  expect ledger.grant(1, 3, [])
  expect not ledger.grant(2, 2, [])
  expect ledger.free == 1 and not ledger.accounts.has(2)
}

test "a grant borrows from the nearest lender first, and takes free slots last" {
  var ledger = Ledger.new(8)
  expect ledger.grant(1, 2, []) and ledger.grant(2, 2, [])
  expect ledger.grant(3, 3, [2, 1])
  expect (ledger.kept(1), ledger.kept(2), ledger.free) == (1, 0, 4)
  expect ledger.grant(4, 3, [2, 1])
  expect (ledger.kept(1), ledger.free) == (0, 2)
}

test "a lender that's listed twice lends once" {
  var ledger = Ledger.new(2)
  expect ledger.grant(1, 2, [])
  expect not ledger.grant(2, 3, [1, 1])
}

test "closing an account repays its lenders before it frees anything" {
  var ledger = Ledger.new(4)
  expect ledger.grant(1, 2, []) and ledger.grant(2, 3, [1])
  ledger.close(2, [1])
  expect (ledger.kept(1), ledger.free) == (2, 2)
}

test "a loan stays with the child when the parent's account closes" {
  var ledger = Ledger.new(4)
  expect ledger.grant(1, 4, []) and ledger.grant(2, 1, [1])
  ledger.close(1, [])
  expect (ledger.kept(2), ledger.free) == (1, 3)
}
