import ./mistakes { Mistake }

fn hinges(recorded: Int) -> Line {
  var line = Line(:hinges)
  line.stock.receive(recorded)
  line
}

test "the computer says twelve, so an empty shelf isn't refilled until it's counted" {
  var line = hinges(12)
  line.stock.suffer(Mistake { day: 0, cause: :misplaced, units: 12 })
  expect line.reorder(1) == 0
  line.stock.count(2)
  expect line.reorder(2) == 1
  expect line.boxes_due == [6]
}

test "an order goes out at the level, and isn't repeated while it's on its way" {
  var line = hinges(9)
  expect line.level == 8 and line.reorder(0) == 0
  _ = line.stock.sell(1)
  expect line.reorder(1) == 1
  expect line.reorder(2) == 0
}

test "a record below zero orders boxes for a shelf that's full" {
  var line = hinges(24)
  line.stock.suffer(Mistake { day: 0, cause: :rung_for_twin, units: 28 })
  expect line.reorder(0) == 2
}

test "a round is made as often as its yearly cost says" {
  round = each(Round.all)
  expect List.filled_by(364, day => day).count(day => round.falls_on(day)) == round.counts_a_year()
}

expect Round.all.map(round => round.counts_a_year()) == [0, 4, 13, 26, 52]
