// One bay of three shelves, each of which holds a box. It fills from the bottom left.
import ../rules/products { Product, box_size }
import ./goods { Item }

const places = 3 * box_size

fn left_of(place: Int) -> Int { 8 + place % box_size * 21 }

fn top_of(place: Int) -> Int { 67 - place / box_size * 32 }

// Draws `units` items, and then outlines up to `believed`.
pub view Shelf(product: Product, units: Int, believed: Int = 0) {
  live solid = units.clamp(0, places)

  <svg class="shelf" viewBox="0 0 265 98" aria-hidden="true">
    for row in 0..3 {
      <rect class="plank" x="2" y={top_of(row * box_size) + 26} width="261" height="4"/>
    }
    for place in 0..believed.clamp(@solid, places) {
      <Item
        product={product}
        class={if place < @solid { "unit" } else { "phantom" }}
        transform="translate({left_of(place)} {top_of(place)})"
      />
    }
  </svg>
}

pub view BayTitle(product: Product, figure: Str) {
  <span class="bay-title"><span>{product.label}</span><b class="figure">{figure}</b></span>
}
