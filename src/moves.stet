// The rules of a move. A claw lets go, the tree settles under the other three, the claw reaches for
// a hold, and the tree settles again under all four.
import ./pose { Limb, Pose, Stance }
import ./tree { Hold, Tree }

pub data Move { limb: Limb, hold: Hold }

// As the player types it.
pub fn Move.name(self) -> Text { "{@limb.code} {@hold.name()}" }

// A limb that would have to be `stretch` centimeters long.
pub data Strain { limb: Limb, stretch: Int }

pub type Refusal =
  | taken(by: Limb)
  | cannot_let_go(Strain)
  | out_of_reach(Strain)
  | cannot_hold(Strain)

// This is the stretch that `hold` needs, and it's too much for that limb.
spec fn is_overstretch(strain: Strain, pose: Pose, hold: Hold) -> Bool {
  strain.stretch == pose.stretch_to(hold) and strain.stretch > strain.limb.reach
}

// The same, for a limb that's holding on, and the hold that it has.
spec fn is_strain_in(pose: Pose, strain: Strain) -> Bool {
  pose.lifted != strain.limb and is_overstretch(strain, pose, pose.stance[Int(strain.limb)])
}

pub spec fn reaches(pose: Pose, limb: Limb, hold: Hold) -> Bool {
  length = if limb is :left_hand | :right_hand { 80 } else { 70 }
  (across, up) = (pose.place(hold).x - pose.body.x, pose.place(hold).y - pose.body.y)
  across * across + up * up <= length * length
}

// No limb that's holding on is stretched past its reach.
pub spec fn is_comfortable(pose: Pose) -> Bool {
  every limb: Limb {
    pose.lifted == limb or reaches(pose, limb, pose.stance[Int(limb)])
  }
}

// No hold has two claws on it.
pub spec fn has_four_holds(stance: Stance) -> Bool {
  [a, b, c, d] = stance
  a != b and a != c and a != d and b != c and b != d and c != d
}

pub spec fn is_on(tree: Tree, stance: Stance) -> Bool {
  every limb: Limb { tree.holds.has(stance[Int(limb)]) }
}

pub spec fn touches_ground(stance: Stance) -> Bool {
  any limb: Limb { stance[Int(limb)].y == 0 }
}

pub spec fn is_allowed(stance: Stance, move: Move) -> Bool {
  not stance.has(move.hold)
    and is_comfortable(Pose(stance, move.limb))
    and reaches(Pose(stance, move.limb), move.limb, move.hold)
    and is_comfortable(Pose(after(stance, move)))
}

// A move that a player can make on this tree.
pub spec fn is_open(tree: Tree, stance: Stance, move: Move) -> Bool {
  tree.holds.has(move.hold) and is_allowed(stance, move)
}

// The first limb that's holding on and is stretched past its reach.
pub fn strain(pose: Pose) -> Strain? {
  claim (result is none) == is_comfortable(pose)
  claim if result is some(found) { is_strain_in(pose, found) }

  limb = try Limb.all.first_where(limb => {
    pose.lifted != limb and not pose.can_reach(limb, pose.stance[Int(limb)])
  })

  Strain { limb, stretch: pose.stretch_to(pose.stance[Int(limb)]) }
}

pub fn after(stance: Stance, move: Move) -> Stance {
  // Only one limb moves at a time.
  claim every limb: Limb {
    result[Int(limb)] == if limb == move.limb { move.hold } else { stance[Int(limb)] }
  }

  var next = stance
  next[Int(move.limb)] = move.hold
  next
}

pub fn refusal(stance: Stance, move: Move) -> Refusal? {
  claim (result is none) == is_allowed(stance, move)
  claim if result is some(:taken(limb)) { stance[Int(limb)] == move.hold }
  claim if result is some(:cannot_let_go(found)) { is_strain_in(Pose(stance, move.limb), found) }
  claim if result is some(:cannot_hold(found)) { is_strain_in(Pose(after(stance, move)), found) }
  claim if result is some(:out_of_reach(found)) {
    found.limb == move.limb and is_overstretch(found, Pose(stance, move.limb), move.hold)
  }

  if stance.find(move.hold) is some(at) { return :taken(Limb.all[at]) }

  reaching = Pose(stance, move.limb)
  if strain(reaching) is some(strained) { return :cannot_let_go(strained) }
  if not reaching.can_reach(move.limb, move.hold) {
    return :out_of_reach(Strain { limb: move.limb, stretch: reaching.stretch_to(move.hold) })
  }

  :cannot_hold(try strain(Pose(after(stance, move))))
}

// The moves whose hold is within reach, which is a cheap way to rule out most of the tree.
pub fn candidates(tree: Tree, stance: Stance) -> List<Move> {
  claim every move in result { tree.holds.has(move.hold) }
  claim every move: Move {
    if is_open(tree, stance, move) { result.has(move) }
  }

  var found = List<Move>()
  for done, limb in Limb.all {
    // No move of an earlier limb was missed.
    invariant every move: Move {
      if Int(move.limb) < done and is_open(tree, stance, move) { found.has(move) }
    }

    reaching = Pose(stance, limb)
    for at, hold in tree.holds {
      invariant every move: Move {
        if Int(move.limb) < done and is_open(tree, stance, move) { found.has(move) }
      }

      invariant every tried in tree.holds[..at] {
        if is_allowed(stance, Move { limb, hold: tried }) { found.has(Move { limb, hold: tried }) }
      }

      if reaching.can_reach(limb, hold) { found.push(Move { limb, hold }) }
    }
  }

  found
}

pub fn allowed(tree: Tree, stance: Stance) -> List<Move> {
  claim every move: Move { result.has(move) == is_open(tree, stance, move) }

  candidates(tree, stance).filter(move => refusal(stance, move) is none)
}

// How far the claw goes, from where it rested to where it settles.
spec fn travel(stance: Stance, move: Move) -> Int {
  Pose(stance).place(stance[Int(move.limb)]).distance(Pose(after(stance, move)).place(move.hold))
}

spec fn heaviest(pose: Pose) -> Int {
  claim every load in pose.loads { load <= result }

  max(pose.loads[0], max(pose.loads[1], max(pose.loads[2], pose.loads[3])))
}

// A point for each 10 cm that the claw travels, and one for each kilogram on the hardest-working
// claw meanwhile. Both are rounded up.
pub fn effort(stance: Stance, move: Move) -> Int {
  claim result > 0
  claim never panics
  claim terminates
  claim result == (travel(stance, move) + 9) / 10 + (heaviest(Pose(stance, move.limb)) + 999) / 1000

  from = Pose(stance).place(stance[Int(move.limb)])
  to = Pose(after(stance, move)).place(move.hold)

  // Both ends are on the tree, so squaring the gap between them can't overflow.
  prove -600 <= from.x - to.x <= 600 and -4600 <= from.y - to.y <= 4600
  [a, b, c, d] = Pose(stance, move.limb).loads
  from.distance(to).ceil_div(10) + max(max(a, b), max(c, d)).ceil_div(1000)
}

pub fn is_down(stance: Stance) -> Bool {
  claim result == touches_ground(stance)

  stance.any(hold => hold.y == 0)
}
