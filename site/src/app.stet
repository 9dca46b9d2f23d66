import widgets/dialog
import widgets/toasts
import widgets/tooltips
import ./play
import ./views/shop_floor { ShopFloor }
import ./views/welcome { Welcome }
import ./views/year_end { YearEnd }

view Page() {
  <div class="light page">
    if play.has_started {
      <header class="masthead"><h1>"The Computer Says Twelve"</h1></header>
      if play.review is some(review) { <YearEnd review={review}/> } else { <ShopFloor/> }
    } else {
      <Welcome/>
    }
    <dialog.ConfirmDialog/>
    <toasts.ToastList/>
    <tooltips.Tooltips/>
  </div>
}
