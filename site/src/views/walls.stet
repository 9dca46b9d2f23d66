// The recorded shelves and the real ones, side by side at the close of one day.
import ../rules/accounts { dollars }
import ../rules/products { Product, box_size }
import ../rules/review { LineReview }
import ../rules/shop { Closing }
import ./shelf { BayTitle, Shelf }

pub view Walls(lines: [LineReview], day: Int, picked: Product?, on.pick: Product) {
  <div class="walls">
    for is_real in [false, true] {
      <section class={if is_real { "wall real" } else { "wall screen" }}>
        <h3>
          if is_real { "What was there" } else { "What the computer said" }
        </h3>
        <div class="bays" class.few={lines.size <= 4}>
          for line in lines key line.product {
            <button
              id={if is_real { "real-{line.product.name}" } else { none }}
              class="plain bay bay-{line.product.name}"
              aria-pressed={picked == line.product}
              on.click={on.pick(line.product)}
            >
              match line.closing_on(day) {
                some(closing) if is_real => <RealBay
                  product={line.product}
                  closing={closing}
                  unseen={line.unseen_by(day)}
                />
                some(closing) => <RecordedBay product={line.product} closing={closing}/>
                none => <ClosedBay product={line.product}/>
              }
            </button>
          }
        </div>
      </section>
    }
  </div>
}

view RecordedBay(product: Product, closing: Closing) {
  <BayTitle product={product} figure="{closing.audit.recorded}"/>
  <Shelf product={product} units={closing.audit.recorded}/>
  <span class="bay-news">
    if closing.audit.recorded > 0 { "In stock" } else { "Sold out" }
  </span>
}

view RealBay(product: Product, closing: Closing, unseen: Int) {
  live lost_boxes = closing.misplaced / box_size

  <BayTitle product={product} figure="{closing.audit.shelf}"/>
  <Shelf product={product} units={closing.audit.shelf} believed={closing.audit.recorded}/>
  <span class="bay-news">
    if unseen > 0 {
      <span class="missed"><b>{dollars(unseen)}</b>" missed"</span>
    }
    if @lost_boxes > 0 {
      <span class="lost">"{@lost_boxes.with_noun("box", "boxes")} lost"</span>
    }
  </span>
  <Customer is_there={closing.trade.unseen(product) > 0}/>
}

view ClosedBay(product: Product) {
  <BayTitle product={product} figure="–"/>
  <Shelf product={product} units={0}/>
  <span class="bay-news">"Not on sale"</span>
}

// Someone who was told that it's in stock. They stay in the markup, so that they can fade away.
view Customer(is_there: Bool) {
  <svg class="customer" class.is-there={is_there} viewBox="0 0 56 60" aria-hidden="true">
    <path d="M4 60v-10a16 14 0 0 1 32 0v10z" fill="#3f6c9b"/>
    <circle cx="20" cy="26" r="10" fill="#d9a273"/>
    <path d="M9.5 24a10.5 10.5 0 0 1 21 0h4v2h-25z" fill="#b23a26" transform="translate(0 -2)"/>
    <path
      d="M17 27v1M24 27v1M17 33q3.5-3 7 0"
      fill="none"
      stroke="#33281e"
      stroke-width="1.4"
      stroke-linecap="round"
    />
    <path d="M37 18a10 10 0 1 1 5 3l-7 3z" fill="#fff" stroke="#33281e"/>
    <path
      d="M42 8a3 3 0 1 1 3 3v2M45 16v.5"
      fill="none"
      stroke="#b23a26"
      stroke-width="2"
      stroke-linecap="round"
    />
  </svg>
}
