// Herding by a mouse or a finger.
import ../present
import ../vector { Vector, at }
import ../views/tags { tag_at }
import ./viewport

// `spot` is in her body's units, and `pixel` in the window's.
data Pointer { id: Int, spot: Vector, pixel: Vector }

// The pointer that's holding the hand closed, or that will once herding begins. Any other is
// ignored until it lifts.
var holder: Pointer? = none

pub fn is_held() -> Bool { @holder is not none }

fn pointer_of(event: PointerEvent) -> Pointer {
  spot = viewport.layout.swimming_pose().to_body(at(event.x, event.y) / viewport.layout.scale)
  Pointer { id: event.id, spot, pixel: at(event.client_x, event.client_y) }
}

pub fn move(event: PointerEvent) {
  pointer = pointer_of(event)
  is_holder = @holder?.id == event.id
  if is_holder { @holder = pointer }

  // The keyboard keeps the hand only while it's cupped or a key is waiting. At any other time, as
  // between a digit and Space, a nudge of the mouse takes it.
  is_free = @holder is none and not present.now.game.is_hand_busy()
  if is_free or is_holder { present.answer(:point(pointer.spot, tag_at(pointer.pixel))) }
}

pub fn press(event: PointerEvent) {
  // A second finger on an enlarged sea begins a pinch, and the browser doesn't always cancel the
  // first.
  if @holder is not none and event.touch and viewport.is_zoomed { return send_home() }

  if @holder is not none or event.button != 0 { return }
  take_back()
  @holder = pointer_of(event)
  close_under_holder()
}

fn close_under_holder() {
  if @holder is some(holder) and present.now.is_herding() {
    present.answer(:press(holder.spot, tag_at(holder.pixel)))
  }
}

// The tags are first drawn as herding begins.
pub action close_under_early_holder() {
  skip if running

  await next_draw()
  close_under_holder()
}

// Puts the birds in the hand to work, as the pointer that holds it lifts.
pub fn let_go(event: PointerEvent) {
  if @holder?.id != event.id { return }
  @holder = none

  // A tag grows as birds arrive, and may have come under a pointer that was keeping still.
  pointer = pointer_of(event)
  if tag_at(pointer.pixel) is some(tag) { present.answer(:point(pointer.spot, tag)) }
  present.answer(:let_go)
}

// Forgets a held pointer, and sends its birds home at no cost.
pub fn send_home() {
  // A hand that the keyboard has cupped carries on.
  claim if old @holder is none { present.answer never called }
  claim before present.answer(gesture) { gesture == :send_home }

  if @holder is none { return }
  @holder = none
  present.answer(:send_home)
}

// Forgets a held pointer and the waiting keys, and sends the birds in the hand home.
pub fn take_back() {
  @holder = none
  present.answer(:take_back)
}
