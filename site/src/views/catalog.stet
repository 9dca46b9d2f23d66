// The wholesaler's catalog, from which a free bay is filled.
import widgets/dialog
import ../play
import ../rules/accounts { dollars }
import ../rules/products { Product, twin_of }
import ./goods { Portrait }

pub view Catalog(on.close) {
  live on_offer = Product.all.filter(product => not play.books.sells(product))

  fn stock(product: Product) {
    play.decide(:open_line(product))
    play.pick(product)
    on.close()
  }

  <dialog.Dialog class="catalog" aria-label="The wholesaler's catalog" on.close={on.close()}>
    <header class="row">
      <hgroup>
        <h2>"The wholesaler's catalog"</h2>
        <p>
          "You have {dollars(play.books.accounts.cash())}. Pay for the fittings now, and for each box as it arrives."
        </p>
      </hgroup>
      <button class="end" on.click={on.close()}>"Close"</button>
    </header>
    <ul class="offers">
      for product in @on_offer { <Offer product={product} on.stock={stock(product)}/> }
    </ul>
  </dialog.Dialog>
}

view Offer(product: Product, on.stock) {
  <li class="offer">
    <h3><Portrait product={product}/>{product.label}</h3>
    <p>
      "Buy at {dollars(product.cost)}, sell at {dollars(product.price)}. "
      "About {product.weekly} a week, {product.season.label}. Orders take {product.lead} days."
    </p>
    <span class="badge warning">
      if twin_of(product) is some(twin) {
        "Looks like {twin.label}"
      } else {
        {product.weakness.label}
      }
    </span>
    <button
      aria-label="Stock {product.label} for {dollars(product.fitting)}"
      disabled={not play.can(:open_line(product))}
      on.click={on.stock()}
    >
      "Stock · {dollars(product.fitting)}"
    </button>
  </li>
}
