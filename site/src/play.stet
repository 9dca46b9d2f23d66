// The game in progress. It's private to this file, so the shop's screen can only draw the books.
import ./rules/books { books_of }
import ./rules/game { Game }

pub table Speed | label: Str | day_length: Duration {
  slow          | "Slow"     | 700ms
  steady        | "Steady"   | 280ms
  fast          | "Fast"     | 70ms
}

var game = Game(Random.below(1_000_000))

pub var is_running = false
pub var speed = Speed.steady

pub live books = books_of(@game.shop)

task keep_time {
  run while @is_running
  restart on @speed

  loop {
    await sleep(@speed.day_length)
    pass_days(1)
  }
}

pub fn pass_days(days: Int) {
  @game.pass_days(days)
  if @game.shop.is_year_over() { @is_running = false }
}

pub fn set_running(is_on: Bool) { @is_running = is_on }

pub fn set_speed(chosen: Speed) { @speed = chosen }
