// All that the player can do, and the page's state apart from the scene.
import browser
import page
import storage
import widgets/shortcuts
import ./game { Order }
import ./keys
import ./present
import ./rules/breath { ticks_per_second }
import ./rules/chambers { Chamber }
import ./rules/journal { Journal, read_journal }
import ./rules/places { Place }
import ./scene { Gesture }
import ./score
import ./sound
import ./stage { Stage }
import ./vector { Vector, at }

// A hidden tab gets no frames, so a long gap between two counts as this many milliseconds.
const longest_frame = 250.0

// What can be laid over the page. A dive waits while one is.
pub type Overlay = report | logbook | help

// `spot` is in her body's units, and `pixel` in the window's.
data Pointer { id: Int, spot: Vector, pixel: Vector }

pub var overlay: Overlay? = none
pub var layout = measure()

// Whether the page has been pinched larger.
pub var is_zoomed = false

live saved = storage.slot("journal", Journal {}, from_text: read_journal)
pub live logbook = @saved.value
pub live is_logbook_unreadable = @saved.is_unreadable

// The pointer that's holding the hand closed, or that will once herding begins. Any other is
// ignored until it lifts.
var holder: Pointer? = none
var ticks_owed = 0.0
var listener = shortcuts.Listener()

fn measure() -> Stage {
  (width, height) = Window.size()
  Stage(width, height)
}

task follow_window_size {
  loop {
    await Window.wait_for(["resize"])
    @layout = measure()
    send_home()
  }
}

task follow_zoom {
  viewport = window.visual_viewport else return
  loop {
    @is_zoomed = viewport.scale > 1.001
    _ = await viewport.next_resize()
  }
}

// The page never hears of a mouse button that comes up in another window.
task send_home_on_leaving {
  loop {
    await Window.wait_for(["blur"])
    send_home()
  }
}

// Runs the ticks that fit in a frame. Rounding keeps a screen of 60 Hz at one tick in every frame.
pub fn advance(milliseconds: F64) {
  if @overlay is not none and present.now.act != :afloat { return }
  @ticks_owed += min(milliseconds, longest_frame) * F64(ticks_per_second) / 1000.0
  while @ticks_owed >= 0.5 {
    @ticks_owed -= 1.0
    tick()
  }
}

fn tick() {
  found = present.now.game.finds()
  was_diving = present.now.act == :diving
  present.step()
  if not was_diving and present.now.is_herding() { close_under_early_holder() }
  for tone in score.tones_for(present.now) { sound.play(tone) }
  if present.now.game.finds() > found { write_down_finds() }
  present.set_off_if_asked()
  if was_diving and present.now.act == :afloat { show(:report) }
}

pub fn show(wanted: Overlay?) {
  @overlay = wanted
  send_home()
}

// Each find is saved at once, so that closing the page in the middle of a dive doesn't lose it.
fn write_down_finds() {
  memory = present.now.game.dive.memory()
  noticed = present.now.game.attention.noticed
  freed = present.now.game.dive.keepsakes
  @saved.change(it => it.record(memory, noticed, freed))
}

pub fn breathe_in(place: Place) {
  if @logbook.is_open(place) { present.breathe_in(place) }
  sound.wake()
  Window.focus("sea")
}

// Under water, a later tick sets her off. From a report she's afloat already.
pub fn dive_again() {
  is_offered = if present.now.act == :afloat { @overlay == :report } else { @overlay is none }
  if not is_offered or not present.now.can_dive_again() { return }
  @overlay = none
  present.answer(:dive_again)
  present.set_off_if_asked()
  Window.focus("sea")
}

pub fn turn_back() { present.answer(:turn_back) }
pub fn change_handful() { present.answer(:change_handful) }
pub fn follow_or_leave() { present.answer(:follow_or_leave) }

pub fn is_pointer_held() -> Bool { @holder is not none }

fn pointer_of(event: PointerEvent) -> Pointer {
  spot = @layout.swimming_pose().to_body(at(event.x, event.y) / @layout.scale)
  Pointer { id: event.id, spot, pixel: at(event.client_x, event.client_y) }
}

// A tag's size depends on its count and its font, so it's measured as it's drawn.
fn Pointer.tag(self) -> Chamber? {
  Chamber.all.first_where(chamber => {
    page.rect(".tags .in-{chamber.name}") is some(box)
      and box.x <= @pixel.x <= box.x + box.width
      and box.y <= @pixel.y <= box.y + box.height
  })
}

pub fn move_pointer(event: PointerEvent) {
  pointer = pointer_of(event)
  is_holder = @holder?.id == event.id
  if is_holder { @holder = pointer }

  // The keyboard keeps the hand only while it's cupped or a key is waiting. At any other time, as
  // between a digit and Space, a nudge of the mouse takes it.
  is_free = @holder is none and not present.now.game.is_hand_busy()
  if is_free or is_holder { present.answer(:point(pointer.spot, pointer.tag())) }
}

pub fn press_pointer(event: PointerEvent) {
  // A second finger on an enlarged sea begins a pinch, and the browser doesn't always cancel the
  // first.
  if @holder is not none and event.touch and @is_zoomed { return send_home() }

  if @holder is not none or event.button != 0 { return }
  take_back()
  @holder = pointer_of(event)
  close_under_holder()
}

fn close_under_holder() {
  if @holder is some(holder) and present.now.is_herding() {
    present.answer(:press(holder.spot, holder.tag()))
  }
}

// The tags are first drawn as herding begins.
action close_under_early_holder() {
  skip if running

  await next_draw()
  close_under_holder()
}

pub fn let_go(event: PointerEvent) {
  if @holder?.id != event.id { return }
  @holder = none

  // A tag grows as birds arrive, and may have come under a pointer that was keeping still.
  pointer = pointer_of(event)
  if pointer.tag() is some(tag) { present.answer(:point(pointer.spot, tag)) }
  present.answer(:let_go)
}

pub fn press_key(event: KeyEvent) {
  if @overlay == :help or @overlay == :logbook or event.repeat or is_for_a_button(event) { return }
  commands = if @overlay == :report { keys.in_report } else { keys.accepted }
  key = @listener.press(event, commands) else return
  match key {
    :give(order) => give(order)
    :follow_or_leave => answer_key(:follow_or_leave)
    :take_back => take_back()
    :dive_again => dive_again()
  }
}

fn is_for_a_button(event: KeyEvent) -> Bool {
  event.key == " " and Window.find("button", "").any(((_, has_focus)) => has_focus)
}

fn give(order: Order) {
  // A pointer that's held keeps the hand to itself.
  if @holder is none or order == :change_handful { answer_key(:key(order)) }
}

fn answer_key(gesture: Gesture) {
  if not present.now.is_herding() { return }

  // Otherwise the next Space would press whichever button was used last.
  Window.focus("sea")
  present.answer(gesture)
}

// Forgets a held pointer, and sends its birds home at no cost.
pub fn send_home() {
  // A hand that the keyboard has cupped carries on.
  claim if old @holder is none { present.answer never called }
  claim before present.answer(gesture) { gesture == :send_home }

  if @holder is none { return }
  @holder = none
  present.answer(:send_home)
}

// Forgets a held pointer and the waiting keys, and sends the birds in the hand home.
pub fn take_back() {
  @holder = none
  present.answer(:take_back)
}
