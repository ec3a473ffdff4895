// The creatures on her way. Each drifts by as a folded packet, unless she looks at it.
import browser
import ../animation { just_noticed, nearness }
import ../easing { ease }
import ../rules/wonders { Wonder, range, wonders_of }
import ../scene { Scene }
import ../vector { Vector, at }
import ./colour { cream, ink, plumage }
import ./creatures { cutout_of }
import ./cutout { draw_cutout }
import ./outlook { Outlook, distance_on }
import ./paper { Pen, closing_ring, cut, disc, faded, placed, raised, strip }

const notes = "M-10 16 V-18 L20 -25 V9 M-10 16 A6 5 0 1 0 -10 17 M20 9 A6 5 0 1 0 20 10"

// The one that she has just noticed is left out, to be laid over the rest of the picture. In a
// byway there are none, once any that had come to meet her has drifted off.
pub fn draw_passing_wonders(pen: Pen, scene: Scene, look: Outlook) {
  for wonder in wonders_of(look.place) {
    is_near = wonder.lead(scene.game.dive).abs() <= range * 3 / 2 or nearness(scene, wonder) > 0.0
    if is_near and just_noticed(scene) != wonder {
      opacity = max(1.0 - scene.animation.seclusion, nearness(scene, wonder))
      faded(pen, opacity, () => draw_wonder(pen, wonder, scene, look))
    }
  }
}

pub fn draw_wonder(pen: Pen, wonder: Wonder, scene: Scene, look: Outlook) {
  progress = scene.game.attention.progress(wonder)
  placed(pen, spot_of(wonder, scene, look), () => {
    if wonder.sense == :eyes {
      draw_creature(pen, wonder, look, progress)
    } else {
      draw_song(pen, look.seconds, scene.animation.vigour(:ears), progress)
    }
  })
}

// On the seabed, a wonder passes behind her hand and the caption. So as she takes it in, it comes
// to open water in front of her face.
fn spot_of(wonder: Wonder, scene: Scene, look: Outlook) -> Vector {
  x = look.stage.width / 2.0 + distance_on(look.stage, wonder.lead(scene.game.dive))
  open_water = if wonder.sense == :eyes {
    look.stage.spot(at(560.0, 190.0), at(234.0, 422.0))
  } else {
    look.stage.spot(at(560.0, 10.0), at(68.0, 483.0))
  }

  at(x, look.ground(x) - 85.0).toward(open_water + at(0.0, look.fall()), nearness(scene, wonder))
    + at(0.0, (look.seconds * 1.3).sin() * 7.0)
}

fn draw_creature(pen: Pen, wonder: Wonder, look: Outlook, progress: F64) {
  // Once she has noticed it, it stays unfolded even if it turns grey again.
  unfolded = ease(progress, 0.0, 1.0)
  faded(pen, 0.3, () => disc(pen, ink, Vector {}, 56.0 + 48.0 * unfolded))
  placed(pen, Vector {}, turn: unfolded * 2.0, size: 1.0 - unfolded, () => {
    raised(pen, () => cut(pen, cream, "M0 -40 L34 0 L0 40 L-34 0 Z"))
    cut(pen, plumage(:eyes), "M0 -40 L34 0 H0 Z M0 40 L-34 0 H0 Z")
  })

  placed(pen, Vector {}, turn: unfolded - 1.0, size: unfolded, () => {
    draw_cutout(pen, cutout_of(wonder), look.seconds, sight: look.sight)
  })
}

// A ring closes around a song as she takes it in.
fn draw_song(pen: Pen, seconds: F64, hearing: F64, progress: F64) {
  for ripple in 0..3 {
    age = (seconds * 0.3 + F64(ripple) / 3.0).floor_mod(1.0)
    faded(
      pen,
      (1.0 - age) * 0.25,
      () => disc(pen, plumage(:ears), Vector {}, 48.0 + age * (30.0 + 70.0 * hearing)),
    )
  }

  faded(pen, 0.6, () => disc(pen, ink, Vector {}, 48.0))
  strip(pen, plumage(:ears), 5.0, notes)
  closing_ring(pen, plumage(:ears), 5.0, 48.0, progress)
}
