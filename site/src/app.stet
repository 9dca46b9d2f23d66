import widgets/dialog
import widgets/toasts
import widgets/tooltips
import ./keys
import ./play
import ./questions
import ./rules/game { Game, restore }
import ./views/masthead { Masthead }
import ./views/rules_notice { RulesNotice }
import ./views/shop_floor { ShopFloor }
import ./views/welcome { Welcome }
import ./views/year_end { YearEnd }

// Apart from playing a save again, the page passes days only in the way that a waiting call holds.
claim never uses Game.pass_days except [Game.trade_for, Game.catch_up, restore]

// Every yes-or-no question is asked in the way that closes it when another tab changes the game.
claim never uses dialog.confirm except [questions.confirm]

live is_on_shop_floor = play.has_started and play.review is none

task start_each_screen_at_its_top {
  run while play.has_started
  restart on @is_on_shop_floor

  Window.scroll_to("top")
}

view Page() {
  <div class="light page" on.keydown={if @is_on_shop_floor { keys.press(event) }}>
    if play.has_started {
      <Masthead/>
      if play.review is some(review) {
        <YearEnd key={review.year} review={review}/>
      } else {
        <ShopFloor/>
      }
    } else {
      <Welcome/>
    }
    if play.have_rules_changed { <RulesNotice/> }
    <dialog.ConfirmDialog/>
    <toasts.ToastList/>
    <tooltips.Tooltips/>
  </div>
}
