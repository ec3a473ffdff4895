// A lost net across her way, in her body's coordinates so that it always meets her fingers.
import browser
import ../easing { ease }
import ../rules/dive { Dive }
import ../scene
import ../vector { Vector, at }
import ./colour { gold, rgb }
import ./outlook { Outlook, distance_on }
import ./paper { Pen, disc, faded, raised, strip_through }
import ./water { draw_fish }

const cords = 8
const knots_to_a_cord = 25
const fingertips = at(462.0, 150.0)

pub fn draw_net(pen: Pen, dive: Dive, look: Outlook) {
  lead = distance_on(look.stage, dive.place.net_position() - dive.swum)
  if dive.place.knots == 0 or lead.abs() > 700.0 { return }
  slack = F64(dive.loosened) / F64(dive.place.net_work())
  faded(pen, ease(look.submersion, 0.8, 1.0) * ease(lead.abs(), 700.0, 400.0), () => {
    for cord in 0..cords {
      knots = List.filled_by(knots_to_a_cord, row => {
        knot(cord + (row + cord) % 2, row, slack, look.seconds) + at(lead, 0.0)
      })

      raised(pen, () => strip_through(pen, rgb(0xd7e8b0), 3.0, knots))
      if cord % 2 == 0 { raised(pen, () => disc(pen, rgb(0xff9a4d), knots[0], 13.0)) }
    }

    // Three fish are caught in it, and get away as it sinks.
    for spot in [at(530.0, -60.0), at(570.0, 20.0), at(540.0, 250.0)] {
      escape = ease(slack, 0.6, 1.0)
      struggle = at(lead, (look.seconds * 11.0 + spot.y).sin() * 3.0)
      faded(
        pen,
        1.0 - escape * escape,
        () => draw_fish(pen, spot + struggle + at(-60.0, -300.0) * escape, gold, 1.0),
      )
    }
  })
}

// The mesh is drawn in around her fingers, and slumps to the seabed as she loosens it.
fn knot(column: Int, row: Int, slack: F64, seconds: F64) -> Vector {
  billow = (F64(row) * 0.3 + seconds * 0.9).sin() * 16.0
  hanging = at(466.0 + F64(column) * 21.0 + billow, -220.0 + F64(row) * 25.0)
  snagged = hanging.toward(fingertips, 0.55 * ease(hanging.distance_to(fingertips), 260.0, 0.0))
  fallen = at(hanging.x + F64(knots_to_a_cord - row) * 9.0, 350.0 + F64(row) * 1.5 + billow)
  snagged.toward(fallen, slack * slack)
}
