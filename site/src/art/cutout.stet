// A figure that's made of several pieces of paper, some of them hinged like a puppet's limbs.
import browser
import ../vector { Vector, at }
import ./colour { Colour, rgb }
import ./paper { Pen, cut, placed, raised, strip }

// A piece with a `width` is a strip along its path, and any other is the shape inside it.
pub data Piece {
  colour: Colour,
  path: Text,
  width: F64? = none,
  hinge: Vector = Vector {},
  swing: F64 = 0.0,
}

pub fn shape(hex: Int, path: Str) -> Piece { Piece { colour: rgb(hex), path } }

pub fn line(hex: Int, width: Int, path: Str) -> Piece {
  Piece { colour: rgb(hex), path, width: F64(width) }
}

pub fn dots(hex: Int, width: Int, centres: [(Int, Int)]) -> Piece {
  line(hex, width, centres.map(((x, y)) => "M{x} {y} h0.1").join(" "))
}

pub fn eye(x: Int, y: Int) -> Piece { dots(0x1f2145, 8, [(x, y)]) }

pub fn Piece.hinged(self, x: Int, y: Int, swing: F64) -> Piece {
  Piece { ..self, hinge: at(F64(x), F64(y)), swing }
}

pub fn draw_cutout(pen: Pen, pieces: [Piece], seconds: F64, sight: F64 = 1.0) {
  for piece in pieces {
    placed(pen, piece.hinge, turn: piece.swing * (seconds * 2.2).sin(), () => {
      pen.translate(-piece.hinge.x, -piece.hinge.y)
      colour = piece.colour.seen(sight)
      if piece.width is some(width) {
        strip(pen, colour, width, piece.path)
      } else {
        raised(pen, () => cut(pen, colour, piece.path))
      }
    })
  }
}
