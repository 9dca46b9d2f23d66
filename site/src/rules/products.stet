// The wholesaler's catalog. All money in the game is in whole dollars.
import ./calendar { Month }

// Every product comes by the dozen.
pub const box_size = 12

// What most often goes wrong with a product's record.
pub table Weakness | label: Str {
  strays           | "Boxes go astray"
  twin             | "Has a look-alike"
  tempting         | "Fits in a pocket"
  fragile          | "Breaks easily"
  sturdy           | "Little goes wrong"
}

pub table Season | label: Str {
  all_year       | "all year"
  spring         | "mostly in spring"
  summer         | "mostly in summer"
  winter         | "mostly in winter"
}

// `weekly` is how many people want one in an ordinary week, `lead` is the days that an order takes,
// `wage` is what one count costs, and `fitting` is what it costs to give the product a bay.
pub table Product | label: Str | cost: Int | price: Int | weekly: Int | lead: Int | wage: Int
    | fitting: Int | weakness: Weakness | season: Season {
  hinges       | "Hinges"        | 5  | 14  | 8  | 4  | 20 | 300  | :strays   | :all_year
  short_screws | "Screws #8"     | 3  | 9   | 13 | 4  | 25 | 300  | :twin     | :all_year
  long_screws  | "Screws #10"    | 3  | 9   | 10 | 4  | 25 | 300  | :twin     | :all_year
  hammers      | "Hammers"       | 11 | 24  | 4  | 6  | 15 | 300  | :sturdy   | :all_year
  bulbs        | "Light bulbs"   | 2  | 7   | 14 | 3  | 15 | 500  | :fragile  | :all_year
  tapes        | "Tape measures" | 6  | 17  | 7  | 5  | 15 | 700  | :tempting | :all_year
  pots         | "Clay pots"     | 4  | 13  | 9  | 4  | 20 | 700  | :fragile  | :spring
  shovels      | "Snow shovels"  | 14 | 34  | 5  | 7  | 15 | 1100 | :sturdy   | :winter
  hoses        | "Garden hoses"  | 16 | 38  | 5  | 6  | 15 | 1200 | :strays   | :summer
  padlocks     | "Padlocks"      | 8  | 22  | 8  | 5  | 15 | 1400 | :tempting | :all_year
  white_paint  | "White paint"   | 19 | 36  | 9  | 6  | 25 | 2000 | :twin     | :all_year
  ivory_paint  | "Ivory paint"   | 19 | 36  | 7  | 6  | 25 | 1600 | :twin     | :all_year
  faucets      | "Faucets"       | 34 | 72  | 5  | 9  | 20 | 2800 | :strays   | :all_year
  drills       | "Pocket drills" | 68 | 129 | 5  | 10 | 20 | 8000 | :tempting | :all_year
}

// The product that a cashier mistakes this one for.
pub table twin_of(product: Product) -> Product? {
  :short_screws => :long_screws
  :long_screws  => :short_screws
  :white_paint  => :ivory_paint
  :ivory_paint  => :white_paint
  else          => none
}

// Look-alikes come in pairs and cost the same, so the cash in the till never gives a mix-up away.
claim every product: Product {
  if twin_of(product) is some(twin) {
    twin != product and twin_of(twin) == product and twin.price == product.price
  }
}

// A month's demand, as a percentage of an ordinary month's.
pub table demand_percent(season: Season, month: Month) -> Int {
  :all_year          | _                      => 100
  :spring            | :april or :may         => 240
  :spring            | :march or :june        => 160
  :summer            | :june or :july         => 240
  :summer            | :may or :august        => 160
  :spring or :summer | _                      => 50
  :winter            | :december or :january  => 300
  :winter            | :november or :february => 200
  :winter            | _                      => 25
}

test "a season moves demand around the year without adding to it" {
  season = each(Season.all)
  expect Month.all.sum(month => demand_percent(season, month)) == 1200
}
