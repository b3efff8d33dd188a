// The shape of each country on the map, in the map's own units.
import ../rules/countries { Country }

// Each letter is a hexagon of the country whose code starts with it.
const continent = """
  . F F . . M M . . Y Y . G G . .
   F F F F M M M Y Y Y Y G G G .
  . F F F M M M M Y Y Y G G G G .
   F F T T M M M . . Y Y D G G .
  . . T T T B B . . . D D D K K .
   . T T T B B B . D D D D K K K
  . T T T B B B B D D D D K K K .
   . . T . . B B B . D D . K K .
  """

pub const map_width = 310
pub const map_height = 156

// These are the middles of a country's hexagons, each of which is 20 units wide.
fn cells(country: Country) -> List<(Int, Int)> {
  var found = List<(Int, Int)>()
  for row, line in continent.lines() {
    for column, letter in line.bytes {
      if letter == country.code[0] { found.push((5 + column * 10, 15 + row * 18)) }
    }
  }

  found
}

// This is an SVG path.
pub fn territory(country: Country) -> Text {
  cells(country).map(((x, y)) => "M{x} {y - 12}l10 6v12l-10 6-10-6v-12z").join("")
}

pub fn capital(country: Country) -> (Int, Int) {
  land = cells(country)
  (land.sum(cell => cell.0) / land.size, land.sum(cell => cell.1) / land.size)
}

// This is an SVG path that arches from one capital to another.
pub fn route(from: Country, to: Country) -> Text {
  ((x1, y1), (x2, y2)) = (capital(from), capital(to))
  "M{x1} {y1}Q{(x1 + x2) / 2} {(y1 + y2) / 2 - 30} {x2} {y2}"
}
