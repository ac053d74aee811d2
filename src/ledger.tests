with Ledger = Accounts.new(100 << 20)

const megabyte = 1 << 20

test "a connection may have four fifths of what the others' groups leave, whatever is asked" {
  (first, second) = (Ledger.open(), Ledger.open())
  _ = Ledger.record(first, Usage { groups: 10 * megabyte, questions: each(0, 30) * megabyte })
  usage = Usage { groups: each(0, 20) * megabyte, questions: each(0, 30) * megabyte }
  expect Ledger.record(second, usage).memory == 40 * megabyte
}

test "what a connection held is spare again once it ends" {
  var session = Session.new("g")
  {
    var account = Account.open()
    _ = session.receive(:ask(1, :group(10_000, ["(1,2)"])))
    account.record(edit session)
    expect session.quota.spare < 60 * megabyte - 40_000
  }

  Account.open().update_quota(edit session)
  expect session.quota.spare == 60 * megabyte
}
