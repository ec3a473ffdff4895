// Nana's byways: their doorways on her route, the passages inside, and the keepsake at each one's
// end.
import browser
import math { pi, tau }
import ../animation { just_freed, story_ticks }
import ../easing { ease }
import ../rules/breath { mean_life }
import ../rules/byways { Detour, Keepsake, keepsakes_of, knot_work }
import ../scene { Scene }
import ../stage { Stage }
import ../vector { Vector, at, heading }
import ./colour { Colour, cream, gold, ink, plumage }
import ./cutout { draw_cutout }
import ./furnishings { palette_near, prop_near, tile_size, wall_of }
import ./keepsakes { keepsake_cutout }
import ./outlook { Outlook, Palette, distance_on }
import ./paper {
  Pen, closing_ring, cut, disc, edge_across, faded, placed, polygon, raised, strip, strip_through,
}
import ./seabed { draw_bank, draw_sand }
import ./water { draw_specks }

const doorway = "M-110 40 V-150 C-110 -300 110 -300 110 -150 V40 Z"
const prop_spacing = 440.0

// A keepsake and its cords lie in a disc of this radius.
const nook_radius = 82.0
const cords = 5

fn doorway_spot(keepsake: Keepsake, scene: Scene, look: Outlook) -> Vector {
  lead = keepsake.after * mean_life - scene.game.dive.swum
  x = look.stage.width / 2.0 + distance_on(look.stage, lead)
  at(x, look.ground(x))
}

// Each shows the colours of the byway behind it, which she can remember even with her eyes shut.
pub fn draw_doorways(pen: Pen, scene: Scene, look: Outlook) {
  sight = max(look.sight, scene.animation.vigour(:memory))
  for keepsake in keepsakes_of(look.place) {
    spot = doorway_spot(keepsake, scene, look)
    if -200.0 < spot.x < look.stage.width + 200.0 {
      placed(pen, spot, () => draw_doorway(pen, look.palette.sand, palette_near(keepsake), sight))
    }
  }
}

fn draw_doorway(pen: Pen, frame: Colour, beyond: Palette, sight: F64) {
  placed(pen, Vector {}, size: 1.18, () => raised(pen, () => cut(pen, frame.seen(sight), doorway)))
  for layer in 0..4 {
    colour = beyond.dark.toward(beyond.light, F64(layer) / 3.0).seen(sight)
    placed(pen, Vector {}, size: 1.0 - 0.19 * F64(layer), () => cut(pen, colour, doorway))
  }
}

// Sparks run from Nana to the doorway that she's beckoning to.
pub fn draw_trail(pen: Pen, scene: Scene, look: Outlook, from: Vector) {
  keepsake = scene.game.dive.offer() else return
  to = doorway_spot(keepsake, scene, look) - at(0.0, 110.0)
  strength = ease(scene.animation.vigour(:memory), 0.0, 0.2)
  for spark in 0..16 {
    part = ((F64(spark) + look.seconds * 2.0) / 16.0).floor_mod(1.0)
    spot = from.curving(at(from.x, to.y), to, part)
    disc(pen, gold, spot, 8.0 * (part * pi).sin().sqrt() * strength)
  }
}

pub fn draw_byway(pen: Pen, scene: Scene, outside: Outlook) {
  animation = scene.animation
  if animation.seclusion == 0.0 { return }
  detour = animation.latest_detour else return
  stage = outside.stage
  look = Outlook {
    ..outside,
    palette: palette_near(detour.keepsake),
    travelled: distance_on(stage, detour.distance_from_route()),
  }

  pen.save()
  clip_to_opening(pen, stage, doorway_spot(detour.keepsake, scene, outside), animation.seclusion)
  draw_backdrop(pen, look)
  turn_scenery(pen, stage, animation.turn)
  draw_passage(pen, detour.keepsake, look, outside.palette)
  if not detour.has_freed_keepsake() { draw_tied_keepsake(pen, detour, look) }
  pen.restore()
}

// A byway opens out from its doorway, until it fills the stage.
fn clip_to_opening(pen: Pen, stage: Stage, centre: Vector, seclusion: F64) {
  if seclusion == 1.0 { return }
  disc(pen, cream, centre, ease(seclusion, 0.0, 1.0) * (stage.width + stage.height))
  pen.clip()
}

// This shows on either side of the scenery while it turns.
fn draw_backdrop(pen: Pen, look: Outlook) {
  pen.fill_style = look.palette.dark.seen(look.sight).css()
  pen.fill_rect(0, 0, look.stage.width, look.stage.height)
}

// Her chambers have to stay under the hand. So when she turns round, it's the scenery that turns.
fn turn_scenery(pen: Pen, stage: Stage, turn: F64) {
  pen.translate(stage.width / 2.0, 0)
  pen.scale((turn * pi).cos(), 1)
  pen.translate(-stage.width / 2.0, 0)
  if 0.0 < turn < 1.0 {
    pen.begin_path()
    pen.rect(0, 0, stage.width, stage.height)
    pen.clip()
  }
}

fn draw_passage(pen: Pen, keepsake: Keepsake, look: Outlook, outside: Palette) {
  draw_wall(pen, look)
  draw_sand(pen, look, :far)
  middle = look.stage.width / 2.0
  behind = (look.travelled - middle) / prop_spacing
  for plot in behind.floor().to_int_clamped()..=(behind + look.stage.width / prop_spacing).ceil()
      .to_int_clamped() {
    x = middle + F64(plot) * prop_spacing - look.travelled
    placed(pen, at(x, look.ground(x)), () => {
      if plot == 0 {
        draw_doorway(pen, look.palette.sand, outside, look.sight)
      } else {
        draw_cutout(
          pen,
          prop_near(keepsake),
          look.seconds * 0.5 + F64(plot),
          sight: look.sight_at(x),
        )
      }
    })
  }

  draw_sand(pen, look, :middle)
  draw_bank(pen, look, :near)
  draw_roof(pen, look)
  draw_specks(pen, look)
}

fn draw_wall(pen: Pen, look: Outlook) {
  (dark, light) = (look.palette.dark, look.palette.light)
  (shapes, seams) = wall_of(look.place)
  pen.fill_style = dark.toward(light, 0.3).seen(look.sight).css()
  pen.fill_rect(0, 0, look.stage.width, look.stage.height)
  shift = (look.travelled * 0.4).floor_mod(tile_size)
  for column in 0..=(look.stage.width / tile_size).ceil().to_int_clamped() {
    for row in 0..(look.stage.height / tile_size).ceil().to_int_clamped() {
      placed(pen, at(F64(column) * tile_size - shift, F64(row) * tile_size), () => {
        cut(pen, dark.toward(light, 0.48).seen(look.sight), shapes)
        strip(pen, dark.toward(light, 0.14).seen(look.sight), 6.0, seams)
      })
    }
  }
}

fn draw_roof(pen: Pen, look: Outlook) {
  width = look.stage.width
  edge = edge_across(width, x => 130.0 - ((x + look.travelled) / 140.0).sin().abs() * 70.0)
  colour = look.palette.sand.toward(look.palette.dark, 0.4).seen(look.sight)
  raised(pen, () => polygon(pen, colour, edge + [at(width, 0.0), at(0.0, 0.0)]))
}

// Where a keepsake hangs once she has reached it, in open water just beyond her fingers.
fn nook(stage: Stage) -> Vector { stage.spot(at(550.0, 160.0), at(250.0, 394.0)) }

// Its cords come away one by one, and a ring closes around it, as the pairs work.
fn draw_tied_keepsake(pen: Pen, detour: Detour, look: Outlook) {
  lead = distance_on(look.stage, detour.keepsake.way_out() - detour.distance_from_route())
  spot = nook(look.stage) + at(lead, 0.0)
  slack = F64(detour.loosened) / F64(knot_work)
  twine = plumage(:fingers)
  strip_through(pen, twine, 5.0, [spot, at(spot.x, look.stage.height)])
  placed(pen, spot, () => {
    disc(pen, ink, Vector {}, nook_radius)
    draw_cutout(pen, keepsake_cutout(detour.keepsake), 0.0, sight: max(look.sight, slack))
    for cord in 0..cords {
      end = heading(F64(cord) * 2.0 * pi / F64(cords) + 0.5) * (nook_radius - 4.0)
      faded(pen, (1.0 - slack) * F64(cords) - F64(cord), () => {
        strip_through(pen, twine, 5.0, [end, end.rotated(2.6)])
      })
    }

    closing_ring(pen, plumage(detour.keepsake.sense), 8.0, nook_radius - 4.0, slack)
  })
}

// It shines there while its story is told, and then goes into her hand.
pub fn draw_freed_keepsake(pen: Pen, scene: Scene, look: Outlook, hand: Vector) {
  keepsake = just_freed(scene) else return
  told = F64(scene.ticks - scene.animation.latest_freeing)
  taken = ease(told, F64(story_ticks - 40), F64(story_ticks))
  placed(pen, nook(look.stage).toward(hand, taken), size: 1.0 - taken, () => {
    for ray in 0..12 {
      way = heading(F64(ray) * tau / 12.0 + look.seconds * 0.3)
      strip_through(pen, gold, 6.0, [way * (nook_radius + 12.0), way * (nook_radius + 26.0)])
    }

    disc(pen, gold, Vector {}, nook_radius)
    disc(pen, ink, Vector {}, nook_radius - 6.0)
    draw_cutout(pen, keepsake_cutout(keepsake), look.seconds)
  })
}
