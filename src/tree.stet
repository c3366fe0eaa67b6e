// A tree, its holds, and how its branches bend. Lengths are in centimeters: x runs to the right
// from the middle of the trunk, and y runs up from the ground.

pub const max_spread = 300
pub const max_height = 600

pub type Across = Int where -max_spread <= it <= max_spread
pub type Height = Int where 0 <= it <= max_height
pub type Grams = Int where 0 <= it <= 10_000

// `give` is how far a kilogram bends a branch, in millimeters, two meters from the trunk.
pub table Wood | give: u8 {
  root         | 0
  stiff        | 15
  springy      | 60
  whippy       | 130
}

// A place for one claw, such as c3. x and y are where it is with no weight on its branch.
pub data Hold { branch: u8, number: u8, x: Across, y: Height, wood: Wood }

pub fn Hold.name(self) -> Text { "{Char(@branch)}{@number}" }

// Each branch's holds are together, in order from the trunk to the tip.
pub data Tree { holds: List<Hold> }

pub fn Tree.hold_named(self, name: Str) -> Hold? { @holds.first_where(hold => hold.name() == name) }

// Makes `give` come out in its stated units: 2 * (200 cm)^3, by 1,000 g, by 10 mm.
const give_scale = 2 * 200 * 200 * 200 * 1000 * 10

// How far `hold` sinks when `load` hangs from `loaded`. A branch bends as a beam that's fixed at
// one end does: it curves as far as the load, and runs straight from there.
pub fn sag(hold: Hold, loaded: Hold, load: Grams) -> Int {
  claim 0 <= result <= 1000
  claim if load == 0 or hold.branch != loaded.branch { result == 0 }

  if hold.branch != loaded.branch { return 0 }
  near = min(hold.x.abs(), loaded.x.abs())
  far = max(hold.x.abs(), loaded.x.abs())
  load * Int(hold.wood.give) * near * near * (3 * far - near) / give_scale
}
