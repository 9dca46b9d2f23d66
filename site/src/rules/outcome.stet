// How a year really went, in four figures.
import ./products { Product }
import ./shop { Shop }

// `unseen` is the selling price of all that was missed while the computer showed stock.
pub data Outcome { sales: Int, unseen: Int, wages: Int, profit: Int }

// What the goods on the real shelves cost. A lost box is worth nothing until it's found.
pub fn shelf_value(shop: Shop) -> Int {
  shop.lines.sum(line => line.stock.shelf * line.product.cost)
}

// Profit leaves out investments, so that a year of growth can be compared with any other.
pub fn outcome_of(new_year: Shop, shop: Shop) -> Outcome {
  accounts = shop.accounts
  Outcome {
    sales: accounts.sales,
    unseen: Product.all.sum(
      product => shop.diary(product).closings.sum(it => it.trade.unseen(product))
    ),
    wages: accounts.wages,
    profit: accounts.sales - accounts.running_costs() + shelf_value(shop) - shelf_value(new_year),
  }
}
