// A line through spots of a journey, which the closing chart and a replay both draw.
import browser
import ../rules/journey { Spot }
import ./brush { Pen }
import ./chart { Chart }

pub fn stroke_path(pen: Pen, chart: Chart, path: [Spot], color: Str, width: F64) {
  pen.stroke_style = color
  pen.line_width = width
  pen.line_join = :round
  pen.begin_path()
  for spot in path { pen.line_to(chart.x(spot.x), chart.y(spot.y)) }

  pen.stroke()
}
