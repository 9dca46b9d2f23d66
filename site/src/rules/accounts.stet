// The money that has come in and gone out in one year.

pub data Accounts {
  opening_cash: Int,
  sales: Int = 0,
  purchases: Int = 0,
  wages: Int = 0,
  rent: Int = 0,
  storage: Int = 0,
  // What builders were paid for broken promises.
  forfeits: Int = 0,
  // Fittings, equipment and extensions.
  investment: Int = 0,
}

pub fn Accounts.running_costs(self) -> Int { @purchases + @wages + @rent + @storage + @forfeits }

pub fn Accounts.cash(self) -> Int { @opening_cash + @sales - @running_costs() - @investment }

pub fn dollars(amount: Int) -> Text {
  if amount < 0 { "−${(-amount).with_commas()}" } else { "${amount.with_commas()}" }
}

expect [0, 1234, -50].map(dollars) == ["$0", "$1,234", "−$50"]
