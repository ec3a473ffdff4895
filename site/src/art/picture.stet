// Lays every sheet of the picture, from the back to the front.
import browser
import ../animation { just_noticed, openness }
import ../herding/body { hollow_of }
import ../scene { Scene }
import ../stage { Pose, Stage }
import ../vector { Vector, at }
import ./birds { draw_flock }
import ./byways { draw_byway, draw_doorways, draw_freed_keepsake }
import ./colour { plumage }
import ./company { draw_homecoming, draw_nana, draw_seal, draw_whale }
import ./cupped_hand { draw_hand }
import ./diver { draw_diver }
import ./hollows { draw_heart, draw_hollow, draw_hollows }
import ./landmarks { draw_landmark }
import ./net { draw_net }
import ./outlook { Outlook }
import ./paper { Pen, faded, placed }
import ./seabed { draw_bank, draw_plants, draw_sand }
import ./sights { draw_passing_wonders, draw_wonder }
import ./water { draw_shoals, draw_sky, draw_specks, draw_water }

// `sharpness` is how many of the canvas's pixels there are across one of the page's.
pub fn draw(pen: Pen, scene: Scene, stage: Stage, sharpness: F64) {
  scale = stage.scale * sharpness
  pen.set_transform(scale, 0, 0, scale, 0, 0)
  pen.shadow_offset_x = 3.0 * scale
  pen.shadow_offset_y = 5.0 * scale
  pen.line_cap = :round
  pen.line_join = :round

  look = Outlook(scene, stage)
  pose = stage.pose(scene)
  draw_sea(pen, scene, look, pose)
  placed(pen, pose.origin, turn: pose.tilt, () => {
    draw_diver(pen, scene)
    faded(pen, 1.0 - scene.animation.seclusion, () => draw_net(pen, scene.game.dive, look))
  })

  draw_seal(pen, scene, look, pose)
  if just_noticed(scene) is some(wonder) { draw_wonder(pen, wonder, scene, look) }
  draw_freed_keepsake(pen, scene, look, pose.to_stage(hollow_of(:fingers).middle()))
  sky = pose.to_body(stage.spot(at(530.0, -290.0), at(170.0, -370.0)))
  placed(pen, pose.origin, turn: pose.tilt, () => draw_herding(pen, scene, pose.tilt, sky))
}

fn draw_sea(pen: Pen, scene: Scene, look: Outlook, pose: Pose) {
  ear = pose.to_stage(hollow_of(:ears).middle())
  if scene.animation.seclusion < 1.0 { draw_route(pen, scene, look, ear) }
  draw_byway(pen, scene, look)
  faded(pen, scene.animation.seclusion, () => draw_whale(pen, scene, look, ear))
  draw_passing_wonders(pen, scene, look)
  draw_nana(pen, scene, look)
}

fn draw_route(pen: Pen, scene: Scene, look: Outlook, ear: Vector) {
  draw_sky(pen, look)
  draw_water(pen, look)
  draw_bank(pen, look, :far)
  draw_whale(pen, scene, look, ear)
  draw_homecoming(pen, scene, look)
  draw_shoals(pen, look)
  draw_plants(pen, look, :middle)
  draw_landmark(pen, scene, look)
  draw_doorways(pen, scene, look)
  draw_sand(pen, look, :middle)
  draw_bank(pen, look, :near)
  draw_specks(pen, look)
}

fn draw_herding(pen: Pen, scene: Scene, tilt: F64, sky: Vector) {
  openness = openness(scene)
  faded(pen, openness * 3.0, () => draw_hollows(pen, scene.game.dive.depth(), openness))
  draw_aim(pen, scene)
  if scene.is_herding() { draw_hand(pen, scene.game.hand, tilt) }
  draw_flock(pen, scene, sky)
  draw_heart(pen, scene.game.heart)
}

// Lights the chamber where the birds in the hand would settle if they were let go.
fn draw_aim(pen: Pen, scene: Scene) {
  depth = scene.game.dive.depth()
  if scene.game.hand.is_cupped and scene.game.hand.chamber(depth) is some(chamber) {
    hollow = hollow_of(chamber)
    faded(pen, 0.22, () => draw_hollow(pen, plumage(chamber), hollow, hollow.radius_at(depth)))
  }
}
