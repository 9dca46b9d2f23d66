// Pins what the rules make of four long saves, and of one from the first release. A save holds no
// figures, so if these change, so do the games that people have saved. README.md says what to do.
import json
import ./builders { Status }
import ./decisions { Decision }
import ./game { Game, Move, Saved, present_rules, restore }
import ./gear { Gear }
import ./line { Round }
import ./products { Product }

// The cash, the sum of the records and the sum of the shelves.
type Figures = (Int, Int, Int)

// Each row is what a mark stands for, so add a row and never change one. Its games begin with no
// equipment, with the alarm, and with the delivery scanner.
table pinned(rules: Int) -> (Figures, Figures, Figures)? {
  1    => ((52_883, 229, 228), (75_882, 231, 230), (57_915, 222, 221))
  2    => ((52_883, 229, 228), (75_812, 223, 222), (57_915, 222, 221))
  3    => ((52_883, 229, 228), (75_812, 223, 222), (60_735, 220, 219))
  else => none
}

// The same for a game that begins with the builders' desk, which came while the mark was 3.
table pinned_with_desk(rules: Int) -> Figures? {
  3    => (56_697, 185, 184)
  else => none
}

// Each week tries some decisions about the next product, and many of them are refused. The hinges
// come last, so that the opening story runs its course.
fn decisions_in(week: Int) -> List<Decision> {
  product = Product.all[(week + 1) % 14]
  chore: Decision = match week % 5 {
    0 => :count(product)
    1 => :hunt(product)
    else => :set_level(product, 10 + week % 15)
  }

  var decisions: List<Decision> = [:next_year, :open_line(product), chore]
  decisions.push(:set_round(product, Round.all[week / 14 % 5]))
  if week % 31 == 30 { decisions.push(:drop_line(product)) }
  if week >= 52 { decisions.push(:extend) }
  if week >= 156 {
    decisions.extend([:buy(:till_scanner), :buy(:dock_scanner), :buy(:door_scanner)])
  }

  decisions
}

fn lease_after(first: [Decision]) -> Game {
  var moves = first.map(decision => Move { day: 0, decision })
  for week in 0..260 {
    moves.extend(decisions_in(week).map(decision => Move { day: 7 * week, decision }))

    // Calls on a week's last day are left to lapse. Without a desk, all of these are refused.
    for day in 7 * week..7 * week + 6 {
      moves.push(Move { day, decision: if day % 7 == 0 { :decline } else { :promise } })
    }
  }

  restore(Saved { seed: 77, day: 1820, moves })
}

fn figures_after(first: [Decision]) -> Figures {
  shop = lease_after(first).shop
  (
    shop.accounts.cash(),
    shop.lines.sum(it => it.stock.recorded),
    shop.lines.sum(it => it.stock.shelf),
  )
}

test "the rules haven't changed since they were last marked" {
  set_time_limit(120s)
  figures =
    (figures_after([]), figures_after([:buy(:silence_alarm)]), figures_after([:buy(:dock_scanner)]))
  expect pinned(present_rules) == figures
  expect pinned_with_desk(present_rules) == figures_after([:buy(:builders_desk)])
}

test "the pinned saves sell everything, buy everything but the desk and grow to full size" {
  set_time_limit(120s)
  shop = lease_after([:buy(:silence_alarm)]).shop
  expect shop.lines.all(line => line.stock.departed > 0)
  expect Gear.all.filter(gear => not shop.gear.has(gear)) == [:builders_desk] and shop.bays == 12
}

test "the pinned save with the desk declines calls, and keeps and breaks promises" {
  set_time_limit(120s)
  calls = lease_after([:buy(:builders_desk)]).shop.calls
  expect [Status.declined, :kept, :broken].all(status => calls.any(call => call.status == status))
}

pub fn first_release_save() -> Text {
  moves = [
    `{"day":0,"decision":{"open_line":"padlocks"}}`,
    `{"day":0,"decision":{"buy":"silence_alarm"}}`,
    `{"day":0,"decision":{"set_round":["short_screws","four_weekly"]}}`,
    `{"day":30,"decision":{"hunt":"hinges"}}`,
    `{"day":30,"decision":{"set_level":["hinges",14]}}`,
    `{"day":364,"decision":"next_year"}`,
    `{"day":364,"decision":"extend"}`,
    `{"day":400,"decision":{"count":"padlocks"}}`,
    `{"day":400,"decision":{"drop_line":"hammers"}}`,
  ]
  `{"seed":77,"day":700,"moves":[` + moves.join(",") + "]\}"
}

test "a save from the first release has these figures under the present rules" {
  shop = restore(json.decode<Saved>(first_release_save())).shop
  stocks = shop.on_sale.map(product => shop.line(product).stock)
  expect shop.accounts.cash() == 6904
  expect stocks.map(stock => (stock.recorded, stock.shelf)) == [(11, 9), (8, 8), (2, 26), (11, 8)]
}
