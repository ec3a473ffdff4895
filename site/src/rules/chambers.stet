// The chambers of the diver's body, and how they fold as she goes down.

// A depth in centimetres. No dive goes below forty metres.
pub type Depth = Int where 0 <= it <= 4000

// Birds rest in the chest, and work everywhere else. A chamber does all that it can with `enough`
// birds, and has `perches` for that many at the surface. The legs alone go on gaining from more.
pub table Chamber | label: Str | enough: Int | perches: Int {
  chest           | "Chest"    | 1           | 500
  legs            | "Legs"     | 30          | 60
  fingers         | "Fingers"  | 16          | 28
  eyes            | "Eyes"     | 14          | 26
  ears            | "Ears"     | 10          | 18
  memory          | "Memory"   | 5           | 10
}

// How wide her chambers are, as a percentage of their width at the surface.
pub fn chamber_percent(depth: Depth) -> Int { 100 - depth / 160 }

// The same for the paths between them.
pub fn path_percent(depth: Depth) -> Int { 100 - depth / 80 }

// How many birds fit in a chamber.
pub fn Chamber.room(self, depth: Depth) -> Int {
  // However deep she is, no chamber is too small to do its work.
  claim result >= @enough

  // The whole flock can always come home.
  claim if self == :chest { result >= 300 }

  @perches * (100 - depth / 100) / 100
}

// Going down never opens anything up, and every two metres make her tighter.
pub proof fn depth_folds_her(chamber: Chamber, shallow: Depth, deep: Depth) {
  require shallow <= deep
  claim chamber.room(deep) <= chamber.room(shallow)
  claim chamber_percent(deep) <= chamber_percent(shallow)
  claim 50 <= path_percent(deep) <= path_percent(shallow)
  claim if deep >= shallow + 200 {
    chamber_percent(deep) < chamber_percent(shallow) and path_percent(deep) < path_percent(shallow)
  }
}

// Work done in each chamber. One unit is the work of one bird for one tick.
pub data Work { legs: Int = 0, fingers: Int = 0, eyes: Int = 0, ears: Int = 0, memory: Int = 0 }
  where legs >= 0 and fingers >= 0 and eyes >= 0 and ears >= 0 and memory >= 0

pub spec fn Work.total(self) -> Int { @legs + @fingers + @eyes + @ears + @memory }

pub fn Work.at(self, chamber: Chamber) -> Int {
  match chamber {
    :chest => 0
    :legs => @legs
    :fingers => @fingers
    :eyes => @eyes
    :ears => @ears
    :memory => @memory
  }
}

// The part of one tick's work that a chamber can use. Any birds beyond enough fade for nothing.
pub fn Work.useful(self, chamber: Chamber) -> Int { min(@at(chamber), chamber.enough) }

pub fn Work.plus(self, other: Work) -> Work {
  Work {
    legs: @legs + other.legs,
    fingers: @fingers + other.fingers,
    eyes: @eyes + other.eyes,
    ears: @ears + other.ears,
    memory: @memory + other.memory,
  }
}

pub fn Work.add_one(edit self, chamber: Chamber) {
  match chamber {
    :chest => {}
    :legs => @legs += 1
    :fingers => @fingers += 1
    :eyes => @eyes += 1
    :ears => @ears += 1
    :memory => @memory += 1
  }
}

expect Chamber.legs.room(0) == 60 and Chamber.legs.room(4000) == 36
expect chamber_percent(4000) == 75 and path_percent(4000) == 50
