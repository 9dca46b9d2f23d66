// The shop from the street. It takes over its neighbors as it grows.
import ../play
import ../rules/decisions { bays_per_aisle }
import ../rules/products { Product }
import ../rules/shop { starting_bays }
import ./goods { Item }

pub view Storefront() {
  live bays = play.books.bays
  live products = play.books.lines.map(line => line.product)

  <svg
    class="storefront"
    viewBox="0 0 760 270"
    role="img"
    aria-label="A hardware store with {@bays} bays"
  >
    for i, left in [530, 20] key i {
      first_bay = starting_bays + i * bays_per_aisle
      <g transform="translate({left} 0)">
        <Annex is_ours={@bays > first_bay} products={@products} first_bay={first_bay}/>
      </g>
    }
    <g transform="translate(230 0)"><MainShop products={@products}/></g>
    <rect y="256" width="760" height="10" rx="5" fill="#a99f8b"/>
  </svg>
}

view MainShop(products: [Product]) {
  <rect y="14" width="300" height="242" fill="#b5583c"/>
  <path class="bricks" d="M8 32h284M20 44h272M8 56h284"/>
  <rect x="-7" y="6" width="314" height="13" rx="2" fill="#7e3a28"/>
  <rect class="paintwork" x="8" y="66" width="284" height="190"/>
  <text class="sign" x="150" y="100">"HARDWARE"</text>
  <Display left={18} width={94} products={products} first_bay={0}/>
  <Display left={188} width={94} products={products} first_bay={bays_per_aisle}/>
  <rect x="122" y="140" width="56" height="116" fill="#9a6334"/>
  <rect class="lit" x="129" y="150" width="42" height="62"/>
  <rect x="132" y="180" width="36" height="32" rx="4" fill="#c8bc9f"/>
  <rect x="135" y="183" width="30" height="23" rx="3" fill="#0a1d15"/>
  <text class="twelve" x="150" y="201">"12"</text>
  <circle cx="170" cy="222" r="3" fill="#f2cd6b"/>
  <Awning stripes={15} left={0}/>
}

view Annex(is_ours: Bool, products: [Product], first_bay: Int) {
  <rect y="62" width="210" height="194" fill={if is_ours { "#c97b55" } else { "#d8ccb4" }}/>
  <rect y="54" width="210" height="11" fill={if is_ours { "#7e3a28" } else { "#bbae94" }}/>
  if is_ours {
    <rect class="paintwork" x="8" y="92" width="194" height="164"/>
    <Display left={20} width={170} products={products} first_bay={first_bay}/>
    <Awning stripes={10} left={5}/>
  } else {
    <rect x="20" y="116" width="170" height="140" fill="#c4b9a3"/>
    <path class="shutter" d="M105 122v134"/>
    <rect x="55" y="165" width="100" height="32" fill="#fffdf6"/>
    <text class="for-rent" x="105" y="187">"FOR RENT"</text>
  }
}

// A window that shows what's in three of the bays.
view Display(left: Int, width: Int, products: [Product], first_bay: Int) {
  <rect class="lit" x={left} y="140" width={width} height="90"/>
  <rect x={left} y="222" width={width} height="8" fill="#9a6334"/>
  for place in 0..bays_per_aisle {
    product = products.get(first_bay + place) else continue
    center = left + width * (2 * place + 1) / (2 * bays_per_aisle)
    <Item class="on-show" product={product} transform="translate({center - 13} 183) scale(1.5)"/>
  }
}

view Awning(stripes: Int, left: Int) {
  for stripe in 0..stripes {
    <path
      d="M{left + stripe * 20} 114h20v28a10 10 0 0 1-20 0z"
      fill={if stripe % 2 == 0 { "#b23a26" } else { "#fffdf6" }}
    />
  }
}
