import ./mistakes { Cause }

fn twelve_in_the_back_room() -> Stock {
  var stock = Stock()
  stock.receive(12)
  stock.suffer(Mistake { day: 3, cause: :misplaced, units: 12 })
  stock
}

test "stock that's only on the books can't be bought" {
  var stock = twelve_in_the_back_room()
  expect stock.sell(2) == 0
  expect (stock.recorded, stock.shelf, stock.misplaced) == (12, 0, 12)
}

test "a count corrects the record, keeps its evidence and leaves the lost box lost" {
  var stock = twelve_in_the_back_room()
  stock.count(9)
  expect (stock.recorded, stock.shelf, stock.misplaced) == (0, 0, 12)
  lost_box = Mistake { day: 3, cause: :misplaced, units: 12 }
  expect stock.counts == [Audit { day: 9, recorded: 12, shelf: 0, mistakes: [lost_box] }]
  stock.recover()
  expect (stock.recorded, stock.shelf, stock.misplaced) == (12, 12, 0)
}

// Begins with 22 on the books, 10 on the shelf and 12 misplaced.
fn after_two(cause: Cause) -> (Int, Int, Int) {
  var stock = twelve_in_the_back_room()
  stock.receive(10)
  stock.suffer(Mistake { day: 4, cause, units: 2 })
  (stock.recorded, stock.shelf, stock.misplaced)
}

test "each kind of mistake moves the right number" {
  expect after_two(:misplaced) == (22, 8, 14)
  expect after_two(:turned_up) == (22, 12, 10)
  expect after_two(each(Cause.short_delivery, Cause.stolen, Cause.broken)) == (22, 8, 12)
  expect after_two(:rung_as_twin) == (24, 10, 12)
  expect after_two(:rung_for_twin) == (20, 10, 12)
}
