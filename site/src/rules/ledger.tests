test "a favor is owed by one head and due to the other until it's settled, oldest first" {
  var ledger = Ledger()
  ledger.grant(Favor { debtor: :snake, creditor: :goat, thing: :egg })
  ledger.grant(Favor { debtor: :lion, creditor: :goat, thing: :fish })
  ledger.grant(Favor { debtor: :lion, creditor: :goat, thing: :yarn })
  expect Head.all.map(head => ledger.owed_by(head)) == [2, 0, 1]
  expect Head.all.map(head => ledger.due_to(head)) == [0, 3, 0]

  ledger.settle(:lion, :goat)
  expect ledger.favors.map(favor => favor.thing) == [:egg, :yarn]
  expect ledger.debt(:lion, :goat) == 1 and ledger.debt(:goat, :lion) == 0
}
