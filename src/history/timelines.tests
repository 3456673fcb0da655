test "a docket joins, moves, leaves and joins again" {
  var memberships = Memberships.new()
  memberships.change_lead(10, 1)
  memberships.change_lead(20, 2)
  memberships.change_lead(30, none)
  expect memberships.lead() is none
  memberships.change_lead(40, 1)
  expect memberships.stays == [
    Stay { lead: 1, joined: 10, left: 20 },
    Stay { lead: 2, joined: 20, left: 30 },
    Stay { lead: 1, joined: 40 },
  ]
}

test "a stay includes the order that begins it, but not the one that ends it" {
  var history = History.new()
  for filing, sequence in [5, 10, 15, 20, 25] { history.add(Entry { sequence, filing }) }

  expect history.during(Stay { lead: 0, joined: 10, left: 20 }).map(it => it.sequence) == [10, 15]
  expect history.during(Stay { lead: 0, joined: 20 }).map(it => it.sequence) == [20, 25]
}
