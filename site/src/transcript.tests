// Reads what the page writes on its canvas. A file that uses this needs the line
// `with test_tabs, Transcript = Notepad {}, Lettering = InvisibleInk {}`.
import test_tabs { wait }
import ./helpers { frame_time }
import ./paint/brush { Lettering, Pen }

pub data Writing { text: Text, x: F64, y: F64 }

// Each look at `Lettering.write.calls` keeps a copy of them all, which is too much for a whole
// show.
pub port Transcript {
  add(writing: Writing)
  size() -> Int
  since(start: Int) -> List<Writing>
}

pub shared data Notepad { written: List<Writing> = [] }

pub Notepad is Transcript {
  fn add(edit self, writing: Writing) { @written.push(writing) }
  fn size(self) -> Int { @written.size }
  fn since(self, start: Int) -> List<Writing> { @written[start..] }
}

pub data InvisibleInk {}

pub InvisibleInk is Lettering {
  fn write(self, _pen: Pen, text: Str, x: F64, y: F64) { Transcript.add(Writing { text, x, y }) }
}

// A wait may cover several frames, so this stops where the first thing is written again.
pub fn read_frame(time: Duration = frame_time) -> List<Writing> {
  start = Transcript.size()
  wait(time)
  written = Transcript.since(start)
  repeat = written[1..].find_where(it => it.text == written[0].text and it.x == written[0].x)
  written[..1 + (repeat else written.size - 1)]
}
