// A browser makes no click of a tap once a second finger has been down, so this makes one, for any
// button on the page.
import browser

// Whether there have been two fingers down at once since the screen was last clear.
var is_crowded = false

// The button that each finger landed on, for as long as it stays there.
var touched = Map<Int, HTMLElement>()

// Events are heard on their way down, since they don't bubble out of a dialog.
pub fn listen() {
  document.on_pointerdown(event => land(event), capture: true)
  document.on_pointermove(event => forget_if_off(event), capture: true)
  document.on_pointerup(event => lift(event), capture: true)
  document.on_pointercancel(event => _ = @touched.swap_remove(event.pointer_id), capture: true)

  // A browser that does make a click would have the tap act twice.
  document.on_touchend(
    event => if @is_crowded and event.cancelable { event.prevent_default() },
    capture: true,
  )
}

fn land(event: browser.PointerEvent) {
  if event.pointer_type != "touch" { return }
  @is_crowded = not event.is_primary
  if event.target?.as<Element>()?.closest("button, summary")?.as<HTMLElement>() is some(button) {
    @touched[event.pointer_id] = button
  }
}

fn forget_if_off(event: browser.PointerEvent) {
  button = @touched.get(event.pointer_id) else return
  box = button.get_bounding_client_rect()
  is_on = box.left <= event.client_x <= box.right and box.top <= event.client_y <= box.bottom
  if not is_on { _ = @touched.swap_remove(event.pointer_id) }
}

fn lift(event: browser.PointerEvent) {
  forget_if_off(event)
  if @touched.swap_remove(event.pointer_id) is some(button) and @is_crowded { click(button) }
}

action click(button: HTMLElement) {
  overlap if running

  await button.click()
}
