// Each flag is a stack of SVG paths on a field of its country's color, so both the canvas and the
// markup can draw it.
import ../rules/countries { Country }

pub const flag_width = 30.0
pub const flag_height = 20.0

pub data Patch { color: Literal, path: Literal }

const white = "#ffffff"
const navy = "#33268f"
const yellow = "#ffe27a"

pub fn patches(country: Country) -> List<Patch> {
  [Patch { color: country.color, path: "M0 0h30v20H0z" }]
    + emblem(country).map(((color, path)) => Patch { color, path })
}

fn emblem(country: Country) -> List<(Literal, Literal)> {
  match country {
    :fjordania => [
      (white, "M0 10l5-4 5 4 5-4 5 4 5-4 5 4v10H0z"),
      (navy, "M0 15l5-4 5 4 5-4 5 4 5-4 5 4v5H0z"),
    ]
    :marzipania => [(yellow, "M15 0h15v10H15zM0 10h15v10H0z"), (white, "M15 4l6 6-6 6-6-6z")]
    :upper_yodel => [(navy, "M0 20L11 4l6 9 4-5 9 12z"), (white, "M11 4l4 6-4-1-4 1z")]
    :glitzerland => [
      (navy, "M0 0h6v20H0zM24 0h6v20h-6z"),
      (white, "M15 2l2 6 6 2-6 2-2 6-2-6-6-2 6-2z"),
    ]
    :san_tremolo => [(white, "M0 7q4-5 7.5 0t7.5 0 7.5 0 7.5 0v6q-4 5-7.5 0t-7.5 0-7.5 0-7.5 0z")]
    :balladia => [(white, "M15 17L8.5 10a4 4 0 0 1 6.5-4.5A4 4 0 0 1 21.5 10z")]
    :discovia => [(navy, "M0 20L30 0v20z"), (yellow, "M9 10a6 6 0 1 0 12 0 6 6 0 1 0-12 0z")]
    :kazoostan => [(navy, "M0 0l14 10L0 20z"), (white, "M17 5h13v3H17zM17 12h13v3H17z")]
  }
}
