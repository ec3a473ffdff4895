// The paper birds, in the sky, on their way in, and inside her.
import browser
import math { tau }
import ../easing { ease }
import ../rules/breath { mean_life }
import ../rules/chambers { Chamber }
import ../scene { Scene, inhale_ticks }
import ../vector { Vector, at }
import ./colour { ink, plumage }
import ./diver { mouth }
import ./paper { Pen, quirk }

// A fading bird's last moments, in which it shrinks away.
const last_ticks = 30.0

const lit_papers = Chamber.all.map(chamber => plumage(chamber).css())
const shaded_papers = Chamber.all.map(chamber => plumage(chamber).toward(ink, 0.22).css())

// `sky` is the point that the next breath wheels around while she's afloat.
pub fn draw_flock(pen: Pen, scene: Scene, sky: Vector) {
  match scene.act {
    :afloat => draw_next_breath(pen, scene, sky, 0.0)
    :inhaling(ticks) => draw_next_breath(pen, scene, sky, F64(ticks) / F64(inhale_ticks))
    :diving => draw_held_breath(pen, scene)
  }
}

fn draw_held_breath(pen: Pen, scene: Scene) {
  for i, bird in scene.game.flock.birds {
    life = F64(scene.game.dive.breath.lives[i])
    if life == 0.0 { continue }
    pen.global_alpha = min(0.3 + life / F64(mean_life), 1.0)
    facing = bird.velocity.with_length(min(life / last_ticks, 1.0))
    draw_bird(pen, bird.position, facing, flap_of(i, scene), bird.post())
  }

  pen.global_alpha = 1
}

// Each bird sets off in its own time, as `inhaled` goes from 0 to 1.
fn draw_next_breath(pen: Pen, scene: Scene, sky: Vector, inhaled: F64) {
  for i, bird in scene.game.flock.birds {
    progress = (inhaled - quirk(i, 5) * 0.55) / 0.45
    position = tumbling(i, sky + wheeling(i, scene.seconds()), bird.position, progress)
    next_start = sky + wheeling(i, scene.seconds() + 0.1)
    ahead = tumbling(i, next_start, bird.position + at(1.0, 0.0), progress + 0.01)
    size = 1.5 - 0.5 * ease(progress, 0.0, 0.5)
    draw_bird(pen, position, (ahead - position).with_length(size), flap_of(i, scene), :chest)
  }
}

fn flap_of(index: Int, scene: Scene) -> F64 { (scene.seconds() * 9.0 + F64(index) * 2.4).sin() }

// The flock streams round a loose figure of eight.
fn wheeling(index: Int, seconds: F64) -> Vector {
  lap = quirk(index, 1) * tau + seconds * 0.42
  bunched = lap + 0.3 * (lap - seconds * 0.3).sin()
  stray = at(quirk(index, 2) - 0.5, quirk(index, 3) - 0.5) * (95.0 + 30.0 * (bunched * 3.0).sin())
  at(bunched.cos() * 180.0, (bunched * 2.0).sin() * 62.0).rotated(0.55) + stray
}

// The way from the sky to her lips, down her throat and into her chest.
fn tumbling(index: Int, start: Vector, perch: Vector, progress: F64) -> Vector {
  if progress < 0.5 {
    before_lips = mouth + at(190.0, 0.0)
    return start.curving(before_lips, mouth, ease(progress, 0.0, 1.0) * 2.0)
  }

  part = min(progress * 2.0 - 1.0, 1.0)
  throat = at(40.0, -40.0 + 50.0 * quirk(index, 6))
  mouth.curving(throat, perch, part, pull: part)
}

// The bird points along `facing`, whose length is its size.
fn draw_bird(pen: Pen, position: Vector, facing: Vector, flap: F64, post: Chamber) {
  // One that's flying left is mirrored, so that it isn't upside down.
  down = facing.quarter_turn() * if facing.x < 0.0 { -1.0 } else { 1.0 }
  pen.save()
  pen.transform(facing.x, facing.y, down.x, down.y, position.x, position.y)
  pen.fill_style = shaded_papers[Int(post)]
  pen.begin_path()
  pen.move_to(-8.0, -2.0)
  pen.line_to(2.0, -0.6)
  pen.line_to(4.8, -3.2)
  pen.line_to(8.2, -1.4)
  pen.line_to(5.6, -0.8)
  pen.line_to(1.4, 3.8)
  pen.fill()
  pen.fill_style = lit_papers[Int(post)]
  pen.begin_path()
  pen.move_to(3.4, 0.8)
  pen.line_to(-2.6, -6.0 - 3.8 * flap)
  pen.line_to(-3.8, 1.4)
  pen.line_to(1.0, 2.8)
  pen.fill()
  pen.restore()
}
