// A tag gives a chamber's name and how many birds are there, and stands for it under a pointer.
import page
import ../herding/body { hollow_of }
import ../present
import ../rules/chambers { Chamber }
import ../session/viewport
import ../vector { Vector, at }

// Where a chamber's tag hangs, measured from the chamber's middle, and what percentage of its width
// is to the left of there. Tags stop shrinking before she does, so a small diver's head is crowded.
table tag_anchor(chamber: Chamber, is_tall: Bool, is_small: Bool) -> (Vector, Int) {
  :chest   | false | _     => (at(-30.0, 110.0), 50)
  :legs    | false | _     => (at(0.0, 78.0), 50)
  :fingers | false | _     => (at(0.0, 68.0), 50)
  :eyes    | false | false => (at(30.0, -66.0), 50)
  :eyes    | false | true  => (at(30.0, -66.0), 0)
  :ears    | false | false => (at(16.0, -50.0), 50)
  :ears    | false | true  => (at(-33.0, -29.0), 100)
  :memory  | false | _     => (at(0.0, -66.0), 50)
  :chest   | true  | _     => (at(88.0, -24.0), 0)
  :legs    | true  | _     => (at(58.0, -12.0), 0)
  :fingers | true  | _     => (at(-46.0, 0.0), 100)
  :eyes    | true  | _     => (at(44.0, 18.0), 0)
  :ears    | true  | _     => (at(33.0, -8.0), 0)
  :memory  | true  | _     => (at(20.0, -62.0), 50)
}

// Herding depends on the classes `tags` and `in-…`, since tag_at finds a tag by them.
pub view Tags() {
  <ul class="tags" aria-label="Where the birds are">
    for chamber in Chamber.all {
      middle = viewport.layout.swimming_pose().to_stage(hollow_of(chamber).middle())
      (offset, percent) = tag_anchor(chamber, viewport.layout.is_tall, viewport.layout.scale < 0.66)
      spot = (middle + offset) * viewport.layout.scale
      count = present.now.game.birds_in(chamber)
      <li
        class="in-{chamber.name}"
        class.done={count > 0}
        class.wanted={count == 0 and present.now.game.dive.is_needed(chamber)}
        style.--x="{spot.x}px"
        style.--shift="{-percent}%"
        style.top="{spot.y}px"
      >
        {chamber.label}
        if count > 0 { <b>" {count}"</b> }
      </li>
    }
  </ul>
}

// The chamber whose tag is at a pixel of the window. A tag's size depends on its count and its
// font, so it's measured as it's drawn.
pub fn tag_at(pixel: Vector) -> Chamber? {
  Chamber.all.first_where(chamber => {
    page.rect(".tags .in-{chamber.name}") is some(box)
      and box.x <= pixel.x <= box.x + box.width
      and box.y <= pixel.y <= box.y + box.height
  })
}
