// A tree, its holds, and how its branches bend. Lengths are in centimeters: x runs to the right
// from the middle of the trunk, and y runs up from the ground.

pub const max_spread = 300
pub const max_height = 600

pub type Across = Int where -max_spread <= it <= max_spread
pub type Height = Int where 0 <= it <= max_height
pub type Grams = Int where 0 <= it <= 10_000

// `give` is how far a kilogram bends a branch, in millimeters, two meters from the trunk. No tree
// grows `rigid` wood, which is for asking what would happen if a branch didn't bend.
pub table Wood | give: u8 {
  root         | 0
  rigid        | 0
  stiff        | 15
  springy      | 60
  whippy       | 130
}

// A place for one claw, such as c3. x and y are where it is with no weight on its branch.
pub data Hold { branch: u8, number: u8, x: Across, y: Height, wood: Wood }

pub fn Hold.name(self) -> Text { "{Char(@branch)}{@number}" }

pub spec fn are_namesakes(a: Hold, b: Hold) -> Bool {
  a.branch == b.branch and a.number == b.number
}

// Each branch's holds are together, in order from the trunk to the tip.
pub data Tree { holds: List<Hold> }

// No two different holds have the same name.
pub spec fn is_well_named(tree: Tree) -> Bool {
  every a in tree.holds {
    every b in tree.holds { a == b or not are_namesakes(a, b) }
  }
}

pub fn Tree.has_unique_names(self) -> Bool {
  claim result == is_well_named(self)

  @holds.all(a => @holds.all(b => a == b or a.branch != b.branch or a.number != b.number))
}

pub fn Tree.hold_named(self, name: Str) -> Hold? {
  claim if result is some(found) {
    @holds.has(found) and found.name() == name
  } else {
    every hold in @holds { hold.name() != name }
  }

  @holds.first_where(hold => hold.name() == name)
}

pub fn Tree.hold_at(self, branch: u8, number: u8) -> Hold? {
  @holds.first_where(hold => hold.branch == branch and hold.number == number)
}

// Makes `give` come out in its stated units: 2 * (200 cm)^3, by 1,000 g, by 10 mm.
const give_scale = 2 * 200 * 200 * 200 * 1000 * 10

// The textbook deflection of a cantilever, `out` from its fixed end, under a load that's `load_out`
// from there. It's scaled to centimeters, and rounded down.
pub spec fn deflection(wood: Wood, out: Int, load: Int, load_out: Int) -> Int {
  opaque

  bending = if out <= load_out {
    load * Int(wood.give) * out * out * (3 * load_out - out)
  } else {
    load * Int(wood.give) * load_out * load_out * (3 * out - load_out)
  }

  bending / 160_000_000_000
}

// How far `hold` sinks when `load` hangs from `loaded`. A branch bends as a beam that's fixed at
// one end does: it curves as far as the load, and runs straight from there.
pub fn sag(hold: Hold, loaded: Hold, load: Grams) -> Int {
  claim 0 <= result <= 1000
  claim if load == 0 or hold.branch != loaded.branch { result == 0 }
  claim if hold.branch == loaded.branch {
    result == deflection(hold.wood, hold.x.abs(), load, loaded.x.abs())
  }

  if hold.branch != loaded.branch { return 0 }
  near = min(hold.x.abs(), loaded.x.abs())
  far = max(hold.x.abs(), loaded.x.abs())
  load * Int(hold.wood.give) * near * near * (3 * far - near) / give_scale
}

// Branches do bend, by what their wood's `give` says, on either side of the trunk.
pub proof fn gives_as_stated(hold: Hold, load: Grams) {
  require hold.x.abs() == 200
  claim sag(hold, hold, load) == load * Int(hold.wood.give) / 10_000
}

pub proof fn more_weight_never_lifts(hold: Hold, loaded: Hold, light: Grams, heavy: Grams) {
  require light <= heavy
  claim sag(hold, loaded, light) <= sag(hold, loaded, heavy)
}
