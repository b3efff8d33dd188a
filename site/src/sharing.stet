// Ways to show a game to a friend.
import browser
import widgets/toasts
import ./rules/contest { Seed }
import ./rules/timetable { show_ticks }
import ./session

pub action copy_link(seed: Seed) {
  skip if running

  link = "{window.location.origin}{window.location.pathname}?contest={seed}"
  if await Clipboard.write(link) {
    toasts.show("Copied. Your friend will get the same votes.", kind: :success)
  } else {
    toasts.show("This browser wouldn't copy the link. It's {link}", kind: :error, duration: 0s)
  }
}

pub action save_picture(seed: Seed) {
  skip if running

  // The picture has the whole journey. After two frames, the stage is sure to have painted it.
  session.trace_to(show_ticks)
  for _ in 0..2 { _ = await Window.next_frame() }

  if await document.element("canvas").blob("image/png") is some(picture) {
    Files.download(File([picture], "contest-{seed}.png", type: "image/png"))
  } else {
    toasts.show("This browser wouldn't make the picture.", kind: :error)
  }
}
