// How the sloth hangs from its claws: what each one carries, where the bent branches put it, and
// where that leaves the body. It depends only on what's held, and not on how the sloth got there.
part proofs/pose

import ./tree { Grams, Hold, are_namesakes, sag }

pub const weight = 6000

// The body hangs at least this far below the highest claw.
const dangle = 25

pub table Limb | code: Str | title: Str   | reach: Int {
  left_hand    | "lh"      | "left hand"  | 80
  right_hand   | "rh"      | "right hand" | 80
  left_foot    | "lf"      | "left foot"  | 70
  right_foot   | "rf"      | "right foot" | 70
}

pub data Point { x: Int, y: Int }

pub fn Point.squared_distance(self, other: Point) -> Int {
  (@x - other.x) * (@x - other.x) + (@y - other.y) * (@y - other.y)
}

// Rounds up, so that a limb that's just too far never reads as being at its reach.
pub fn Point.distance(self, other: Point) -> Int {
  claim result >= 0 and @squared_distance(other) <= result * result
  claim result == 0 or (result - 1) * (result - 1) < @squared_distance(other)

  squared = @squared_distance(other)
  root = squared.isqrt()
  if root * root == squared { root } else { root + 1 }
}

// The hold of each limb, in Limb's order.
pub type Stance = [Hold; 4]

pub fn per_limb<T, R>(items: [T; 4], f: fn(T) -> R) -> [R; 4] {
  [f(items[0]), f(items[1]), f(items[2]), f(items[3])]
}

pub type Pose {
  pub readonly stance: Stance,
  pub readonly lifted: Limb?,  // This limb has let go of its hold in `stance`.
  pub readonly loads: [Grams; 4],
  pub readonly body: Point,
}
  // The limbs carry the whole weight. Each that's holding on has some, and a lifted one has none.
  claim @loads[0] + @loads[1] + @loads[2] + @loads[3] == weight
  claim every limb: Limb { (@loads[Int(limb)] == 0) == (@lifted == limb) }

// The least and the greatest of a value that each limb has, among the limbs that are holding on.
spec fn extremes(values: [Int; 4], lifted: Limb?) -> (Int, Int) {
  [a, b, c, d] = values
  (x, y, z) = match lifted {
    :left_hand => (b, c, d)
    :right_hand => (a, c, d)
    :left_foot => (a, b, d)
    :right_foot => (a, b, c)
    none => return (min(min(a, b), min(c, d)), max(max(a, b), max(c, d)))
  }

  (min(x, min(y, z)), max(x, max(y, z)))
}

// Halfway between the outermost claws that are holding on.
spec fn middle(stance: Stance, lifted: Limb?) -> Int {
  (left, right) = extremes([stance[0].x, stance[1].x, stance[2].x, stance[3].x], lifted)
  (left + right) / 2
}

// How strongly a limb draws the weight: 60 and its height above the lowest claw, which is halved by
// being a meter from the middle.
spec fn pull_of(stance: Stance, lifted: Limb?, limb: Limb) -> Int {
  opaque

  (lowest, _) = extremes([stance[0].y, stance[1].y, stance[2].y, stance[3].y], lifted)
  hold = stance[Int(limb)]
  off_center = (hold.x - middle(stance, lifted)).abs()
  if lifted == limb { 0 } else { (60 + hold.y - lowest) * 100 / (100 + off_center) }
}

// Each load is its pull's share of the weight, rounded down, and at most 3 g that were left over.
spec fn is_in_proportion(loads: [Grams; 4], pull: [Int; 4]) -> Bool {
  opaque

  total = pull[0] + pull[1] + pull[2] + pull[3]
  total > 0 and every at in 0..4 { 0 <= loads[at] - 6000 * pull[at] / total <= 3 }
}

// Only the claw with the strongest pull gets what's left over, and a tie goes by the holds' names.
spec fn favors_hardest(stance: Stance, loads: [Grams; 4], pull: [Int; 4]) -> Bool {
  opaque

  total = pull[0] + pull[1] + pull[2] + pull[3]
  total > 0 and every at in 0..4 {
    loads[at] == 6000 * pull[at] / total or every other in 0..4 {
      not outranks(pull[other], stance[other], pull[at], stance[at])
    }
  }
}

spec fn outranks(pull: Int, hold: Hold, rival_pull: Int, rival: Hold) -> Bool {
  if pull != rival_pull { return pull > rival_pull }
  if hold.branch != rival.branch { hold.branch > rival.branch } else { hold.number > rival.number }
}

spec fn pulls_of(stance: Stance, lifted: Limb?) -> [Int; 4] {
  [
    pull_of(stance, lifted, :left_hand),
    pull_of(stance, lifted, :right_hand),
    pull_of(stance, lifted, :left_foot),
    pull_of(stance, lifted, :right_foot),
  ]
}

// The sags that the four loads cause add up.
spec fn bent_height(hold: Hold, stance: Stance, loads: [Grams; 4]) -> Int {
  hold.y
    - sag(hold, stance[0], loads[0])
    - sag(hold, stance[1], loads[1])
    - sag(hold, stance[2], loads[2])
    - sag(hold, stance[3], loads[3])
}

// The body is midway between the outermost claws, and at least 25 cm below the highest.
spec fn hangs_midway(pose: Pose) -> Bool {
  opaque

  [a, b, c, d] = pose.stance
  (low, high) =
    extremes([pose.place(a).y, pose.place(b).y, pose.place(c).y, pose.place(d).y], pose.lifted)

  pose.body.x == middle(pose.stance, pose.lifted)
    and pose.body.y == min((low + high) / 2, high - 25)
}

pub fn Pose.new(stance: Stance, lifted: Limb? = none) -> Pose {
  claim result.stance == stance and result.lifted == lifted
  claim is_in_proportion(result.loads, pulls_of(stance, lifted))
  claim favors_hardest(stance, result.loads, pulls_of(stance, lifted))
  claim hangs_midway(result)
  claim never panics
  claim terminates

  loads = share_weight(stance, pulls(stance, lifted))
  claws = per_limb(stance, hold => bent(hold, stance, loads))
  (low, high) = bounds(claws, lifted)
  body = Point { x: (low.x + high.x) / 2, y: min((low.y + high.y) / 2, high.y - dangle) }
  Pose { stance, lifted, loads, body }
}

// A claw that's no lower than another, and no further from the middle, carries at least as much,
// but for the grams that rounding left over.
pub proof fn high_and_central_carries_more(
  stance: Stance,
  lifted: Limb?,
  better: Limb,
  worse: Limb,
) {
  require lifted != better
  require stance[Int(better)].y >= stance[Int(worse)].y
  require (stance[Int(better)].x - middle(stance, lifted)).abs()
    <= (stance[Int(worse)].x - middle(stance, lifted)).abs()
  claim Pose(stance, lifted).loads[Int(better)] >= Pose(stance, lifted).loads[Int(worse)] - 3

  pull = pulls_of(stance, lifted)
  total = pull[0] + pull[1] + pull[2] + pull[3]
  (more, less) = (pull[Int(better)], pull[Int(worse)])
  prove pull_of(stance, lifted, better) >= pull_of(stance, lifted, worse)
  prove 6000 * more / total >= 6000 * less / total
}

// Where any hold of the tree is while the sloth hangs like this.
pub fn Pose.place(self, hold: Hold) -> Point {
  claim result.y == bent_height(hold, @stance, @loads)

  // A branch only bends down, and only while a claw is holding on to it.
  claim result.x == hold.x and hold.y - 4000 <= result.y <= hold.y
  claim if result.y != hold.y {
    any limb: Limb { @lifted != limb and @stance[Int(limb)].branch == hold.branch }
  }

  bent(hold, @stance, @loads)
}

pub fn Pose.can_reach(self, limb: Limb, hold: Hold) -> Bool {
  @body.squared_distance(@place(hold)) <= limb.reach * limb.reach
}

pub fn Pose.stretch_to(self, hold: Hold) -> Int {
  // It's the shortest limb, in whole centimeters, that would reach from the body to the bent hold.
  spec across = hold.x - @body.x
  spec up = bent_height(hold, @stance, @loads) - @body.y
  claim result >= 0 and across * across + up * up <= result * result
  claim result == 0 or (result - 1) * (result - 1) < across * across + up * up

  @body.distance(@place(hold))
}

fn bent(hold: Hold, stance: Stance, loads: [Grams; 4]) -> Point {
  drop = sag(hold, stance[0], loads[0])
    + sag(hold, stance[1], loads[1])
    + sag(hold, stance[2], loads[2])
    + sag(hold, stance[3], loads[3])
  Point { x: hold.x, y: hold.y - drop }
}

// The bottom left and top right corners of the box around the claws that are holding on.
fn bounds(claws: [Point; 4], lifted: Limb?) -> (Point, Point) {
  claim (result.0.x, result.1.x)
    == extremes([claws[0].x, claws[1].x, claws[2].x, claws[3].x], lifted)
  claim (result.0.y, result.1.y)
    == extremes([claws[0].y, claws[1].y, claws[2].y, claws[3].y], lifted)

  first = claws[if lifted == :left_hand { 1 } else { 0 }]
  var low = first, high = first
  for limb in Limb.all {
    if lifted == limb { continue }
    claw = claws[Int(limb)]
    low = Point { x: min(low.x, claw.x), y: min(low.y, claw.y) }
    high = Point { x: max(high.x, claw.x), y: max(high.y, claw.y) }
  }

  (low, high)
}

// The weight is shared in proportion to these.
type Pull = Int where it == 0 or 10 <= it <= 700

// A claw takes more weight the higher it is, and the more nearly it's over the middle. Measuring on
// the unbent tree keeps the loads from depending on the sag that they cause.
fn pulls(stance: Stance, lifted: Limb?) -> [Pull; 4] {
  claim every limb: Limb { (result[Int(limb)] == 0) == (lifted == limb) }
  claim every limb: Limb { result[Int(limb)] == pull_of(stance, lifted, limb) }

  (low, high) = bounds(per_limb(stance, hold => Point { x: hold.x, y: hold.y }), lifted)
  per_limb(Limb.all, limb => {
    hold = stance[Int(limb)]
    off_center = (hold.x - (low.x + high.x) / 2).abs()
    if lifted == limb { Pull(0) } else { Pull((60 + hold.y - low.y) * 100 / (100 + off_center)) }
  })
}

fn share_weight(stance: Stance, pull: [Pull; 4]) -> [Grams; 4] {
  require pull[0] + pull[1] + pull[2] + pull[3] > 0
  claim result[0] + result[1] + result[2] + result[3] == weight
  claim every at in 0..4 { (result[at] == 0) == (pull[at] == 0) }
  claim is_in_proportion(result, [pull[0], pull[1], pull[2], pull[3]])
  claim favors_hardest(stance, result, [pull[0], pull[1], pull[2], pull[3]])

  total = pull[0] + pull[1] + pull[2] + pull[3]
  var loads = per_limb(pull, part => Grams(weight * part / total))
  prove every at in 0..4 { (loads[at] == 0) == (pull[at] == 0) }
  prove weight - 3 <= loads[0] + loads[1] + loads[2] + loads[3] <= weight

  // The grams that rounding left over go to the hardest-working claw. A tie goes by the hold and
  // not the limb, so that swapping left for right changes nothing.
  var hardest = 0
  for at in 1..4 {
    invariant every earlier in 0..at {
      not outranks(pull[earlier], stance[earlier], pull[hardest], stance[hardest])
    }

    (hold, rival) = (stance[at], stance[hardest])
    if (pull[at], hold.branch, hold.number) > (pull[hardest], rival.branch, rival.number) {
      hardest = at
    }
  }

  loads[hardest] += weight - (loads[0] + loads[1] + loads[2] + loads[3])
  loads
}
