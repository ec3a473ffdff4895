// The player's hand, which is cut from tracing paper. The birds gather in its palm.
import browser
import ../herding/hand { Hand }
import ./colour { cream }
import ./paper { Pen, cut, faded, placed, strip }

const open = "M-20 62 C-24 46 -36 36 -44 22 L-64 -6 C-68 -16 -56 -22 -49 -14 L-33 4 L-40 -58"
  + " C-41 -70 -26 -72 -24 -60 L-17 -24 L-13 -74 C-12 -86 3 -85 3 -73 L3 -25 L16 -67"
  + " C19 -78 33 -74 31 -63 L21 -19 L40 -46 C46 -55 57 -48 52 -39 L37 -6 C38 24 30 44 22 62"

const cupped = "M-20 62 C-26 48 -44 38 -50 16 C-54 2 -54 -12 -49 -22 C-44 -29 -36 -25 -36 -17"
  + " C-38 -32 -34 -46 -28 -53 C-23 -58 -16 -56 -15 -51 C-12 -66 4 -66 6 -53"
  + " C12 -63 26 -59 25 -46 C32 -51 42 -45 43 -30 C50 6 40 40 22 62"

const creases = "M-36 -17 Q-36 2 -28 14 M-15 -51 L-17 -28 M6 -53 V-29 M25 -46 L26 -24"

pub fn draw_hand(pen: Pen, hand: Hand, tilt: F64) {
  outline = if hand.is_cupped { cupped } else { open }

  // It stays upright however she's tipped, and leans a little into its own movement.
  lean = (hand.velocity.rotated(tilt).x * 0.04).clamp(-0.5, 0.5)
  placed(pen, hand.position, turn: lean - tilt - 0.2, () => {
    faded(pen, if hand.is_cupped { 0.34 } else { 0.2 }, () => cut(pen, cream, outline))
    strip(pen, cream, 2.5, outline)
    if hand.is_cupped { strip(pen, cream, 2.0, creases) }
  })
}
