// A small drawing of each product, 18 wide and 26 high, in two colors.
import ../rules/products { Product }

data Shape { path: Literal, color: Literal }

const brass: Literal = "#d9a835"
const steel: Literal = "#aab4bd"
const iron: Literal = "#4b5560"
const paint_can: Literal = "M1 10h16v16h-16zM0 8h18v2h-18z"
const paint_label: Literal = "M1 14h16v9h-16z"

fn shape(color: Literal, path: Literal) -> Shape { Shape { path, color } }

table body(product: Product) -> Shape {
  :hinges                      => shape(brass, "M1 8h7v17h-7zM10 8h7v17h-7z")
  :short_screws                => shape(steel, "M3 8h12l-3.5 4v9l-2.5 5l-2.5-5v-9z")
  :long_screws                 => shape(steel, "M3 5h12l-3.5 4v12l-2.5 5l-2.5-5v-12z")
  :hammers                     => shape("#c98a4b", "M7.5 7h3l.5 19h-4z")
  :bulbs                       => shape("#ffe98a", "M6 20c0-4-4-5-4-10a7 7 0 0 1 14 0c0 5-4 6-4 10z")
  :tapes                       => shape("#f6c518", "M1 26v-8a7 7 0 0 1 14 0v6h3v2z")
  :pots                        => shape("#c9663b", "M2 14h14l-2.5 12h-9z")
  :shovels                     => shape("#2f7fc1", "M2 16h14l1 10h-16z")
  :hoses                       => shape("#3f9b55", "M9 9a8.5 8.5 0 1 0 .01 0zM9 13a4.5 4.5 0 1 1-.01 0z")
  :padlocks                    => shape(brass, "M2 14h14v12h-14z")
  :white_paint or :ivory_paint => shape(steel, paint_can)
  :faucets                     => shape("#c3d2dc", "M2 26v-14a7.5 7.5 0 0 1 15 0v3h-4v-3a3.5 3.5 0 0 0-7 0v14z")
  :drills                      => shape("#e2572b", "M1 7h12v8h-5l-1 7h-5l1-7h-2z")
}

table detail(product: Product) -> Shape {
  :hinges       => shape("#8a6516", "M8 6h2v20h-2zM4 11h1v1h-1zM4 21h1v1h-1zM13 11h1v1h-1zM13 21h1v1h-1z")
  :short_screws => shape(iron, "M5 15l8-1M5 18l8-1M5 21l8-1")
  :long_screws  => shape(iron, "M5 12l8-1M5 15l8-1M5 18l8-1M5 21l8-1")
  :hammers      => shape(iron, "M1 2h10q5 0 7 6q-4-2-7-1h-10z")
  :bulbs        => shape(steel, "M6 20h6v4l-2 2h-2l-2-2z")
  :tapes        => shape(iron, "M8 16a3 3 0 1 0 .01 0z")
  :pots         => shape("#dd8257", "M.5 10h17v4h-17z")
  :shovels      => shape("#c98a4b", "M5 0h8v2.5h-3v13.5h-2v-13.5h-3z")
  :hoses        => shape(brass, "M12 9l3-5l3 2l-3 5z")
  :padlocks     => shape(steel, "M4 14v-4a5 5 0 0 1 10 0v4h-2v-4a3 3 0 0 0-6 0v4zM8.5 18h1v4h-1z")
  :white_paint  => shape("#ffffff", paint_label)
  :ivory_paint  => shape("#f6e9c6", paint_label)
  :faucets      => shape("#d24a3c", "M6 19h3v-2h2v6h-2v-2h-3z")
  :drills       => shape(iron, "M1 22h10v4h-10zM13 9h2v1.5h3v1h-3v1.5h-2z")
}

pub view Item(product: Product, ...g) {
  <g ...>
    for i, part in [body(product), detail(product)] key i {
      <path d={part.path} fill={part.color}/>
    }
  </g>
}

pub view Portrait(product: Product) {
  <svg class="portrait" viewBox="-6 -1 30 30" aria-hidden="true"><Item product={product}/></svg>
}
