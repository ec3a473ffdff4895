// The seabed, in three planted banks that pass at different speeds.
import browser
import ../rules/places { Place }
import ../vector { at }
import ./outlook { Outlook }
import ./paper { Pen, placed, quirk, raised }
import ./plants { Plant, draw_plant }
import ./water { draw_sheet }

// `haze` is how far a bank's colours lean toward the water's.
pub table Bank | speed: F64 | drop: F64 | haze: F64 | plant_size: F64 | spacing: F64 {
  far          | 0.5        | -60.0     | 0.66      | 1.2             | 120.0
  middle       | 1.0        | 10.0      | 0.18      | 0.85            | 125.0
  near         | 1.4        | 85.0      | 0.0       | 0.6             | 170.0
}

table plants_of(place: Place) -> [Plant; 4] {
  :garden   => [:grass, :frond, :grass, :fan]
  :chapel   => [:kelp, :frond, :kelp, :grass]
  :wreck    => [:coral, :fan, :grass, :frond]
  :lanterns => [:lantern, :coral, :frond, :lantern]
  :doorstep => [:coral, :fan, :lantern, :fan]
}

fn Bank.height_at(self, x: F64, look: Outlook) -> F64 {
  along = x + look.travelled * @speed + @drop * 9.0
  look.ground(x) + @drop + (along / 170.0).sin() * 17.0 + (along / 71.0).sin() * 6.0
}

pub fn draw_bank(pen: Pen, look: Outlook, bank: Bank) {
  draw_plants(pen, look, bank)
  draw_sand(pen, look, bank)
}

pub fn draw_plants(pen: Pen, look: Outlook, bank: Bank) {
  if look.submersion == 0.0 { return }
  passed = look.travelled * bank.speed
  first = (passed / bank.spacing).to_int_clamped() - 2
  last = ((passed + look.stage.width) / bank.spacing).to_int_clamped() + 2
  for plot in first..=last {
    x = (F64(plot) + quirk(plot, Int(bank)) * 0.7) * bank.spacing - passed
    draw_plot(pen, look, bank, plot, x)
  }
}

pub fn draw_sand(pen: Pen, look: Outlook, bank: Bank) {
  sand = look.palette.sand.toward(look.palette.dark, bank.haze).seen(look.sight)
  draw_sheet(pen, look, sand, look.ground(look.stage.width) + 200.0, x => bank.height_at(x, look))
}

fn draw_plot(pen: Pen, look: Outlook, bank: Bank, plot: Int, x: F64) {
  kind = (plot + (quirk(plot, 7 + Int(bank)) * 1.6).floor().to_int_clamped()).floor_mod(4)
  sight = look.sight_at(x)
  water = look.palette.dark.toward(look.palette.light, 0.4)
  colour = look.palette.leaves[kind].toward(water, bank.haze * bank.haze * 1.9).seen(sight)
  size = bank.plant_size * (0.7 + 0.6 * quirk(plot, 4))
  sway = (look.seconds * 0.8 + F64(plot)).sin()
  placed(pen, at(x, bank.height_at(x, look) + 8.0), size: size, () => {
    draw_plant(pen, plants_of(look.place)[kind], colour, sight, sway)
  })
}
