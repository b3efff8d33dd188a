// A browser makes no click for a finger that has shared the screen, as it must with one that
// steers. So in a show or a pause, the page makes it.
import browser
import ../session

// The control is the one that the finger went down on.
pub type Finger { control: HTMLElement?, pub has_had_company: Bool = false }

// Hop needs no click, since it answers a finger as that goes down.
pub fn Finger.new(target: browser.Element?) -> Finger {
  Finger { control: target?.closest("button:not(.hop), label")?.as<HTMLElement>() }
}

// Takes the event that ends its touch.
pub fn Finger.click_if_owed(self, event: browser.PointerEvent) {
  control = @control else return
  is_tap = event.type == "pointerup"
    and control.contains(document.element_from_point(event.client_x, event.client_y))
  if is_tap and @has_had_company and session.phase is :playing | :paused { click(control) }
}

action click(control: HTMLElement) {
  overlap if running

  await control.click()
}
