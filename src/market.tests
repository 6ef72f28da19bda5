test "a price runs from three times the fair one down to almost nothing" {
  expect worth(:salt, 0, 100) == 1800
  expect worth(:salt, 100, 100) == 600
  expect worth(:salt, 400, 100) == 200
  expect worth(:salt, 1_000_000, 100) == 0
}

test "the brokers take their fee both ways" {
  expect Stall { stock: 100, need: 100 }.bid(:salt) == 569
  expect Stall { stock: 101, need: 100 }.ask(:salt) == 631
}

test "an empty stall sells nothing, and a glutted one gives nothing away" {
  expect Stall { stock: 0, need: 100 }.ask(:grain) is none
  expect Stall { stock: 1_000_000, need: 1 }.ask(:water) == 1
  expect Stall { stock: 1_000_000, need: 1 }.bid(:water) == 0
}

test "the second half of a big sale fetches less than the first" {
  stall = Stall { stock: 50, need: 100 }
  first_half = stall.proceeds(:salt, 50)
  expect stall.proceeds(:salt, 1) == stall.bid(:salt)
  expect stall.proceeds(:salt, 100) - first_half < first_half * 3 / 4
}

test "there's a margin only where a unit can be bought here, and sells for more there" {
  (stock, stock_there, margin) = each((101, 50, some(223)), (101, 100, none), (0, 0, none))
  here = Market { stalls: [Stall { stock, need: 100 }; 7] }
  there = Market { stalls: [Stall { stock: stock_there, need: 100 }; 7] }
  expect here.margin(:salt, there) == margin
}
