// Ways to show a game to a friend.
import browser
import widgets/toasts
import ./rules/contest { Seed }
import ./rules/timetable { show_ticks }
import ./scene
import ./stage

pub action copy_link(seed: Seed) {
  skip if running

  link = "{window.location.origin}{window.location.pathname}?contest={seed}"
  if await Clipboard.write(link) {
    toasts.show("Copied. Your friend will get the same votes.", kind: :success)
  } else {
    toasts.show("This browser wouldn't copy the link. It's {link}", kind: :error, duration: 0s)
  }
}

pub action save_picture(seed: Seed) {
  skip if running

  // The picture has the whole journey. It's painted at once, before a replay can take its place.
  canvas = document.element("canvas")
  scene.trace_to(show_ticks)
  stage.repaint(canvas)
  if await canvas.blob("image/png") is some(picture) {
    Files.download(File([picture], "contest-{seed}.png", type: "image/png"))
  } else {
    toasts.show("This browser wouldn't make the picture.", kind: :error)
  }
}
