// The rules of a move. A claw lets go, the tree settles under the other three, the claw reaches for
// a hold, and the tree settles again under all four.
import ./pose { Limb, Pose, Stance }
import ./tree { Hold, Tree }

pub data Move { limb: Limb, hold: Hold }

// As the player types it.
pub fn Move.name(self) -> Text { "{@limb.code} {@hold.name()}" }

// A limb that would have to be `stretch` centimeters long.
pub data Strain { limb: Limb, stretch: Int }

pub type Refusal =
  | taken(by: Limb)
  | cannot_let_go(Strain)
  | out_of_reach(Strain)
  | cannot_hold(Strain)

spec fn reaches(pose: Pose, limb: Limb, hold: Hold) -> Bool {
  length = if limb is :left_hand | :right_hand { 80 } else { 70 }
  (across, up) = (pose.place(hold).x - pose.body.x, pose.place(hold).y - pose.body.y)
  across * across + up * up <= length * length
}

// No limb that's holding on is stretched past its reach.
pub spec fn is_comfortable(pose: Pose) -> Bool {
  every limb: Limb {
    pose.lifted == limb or reaches(pose, limb, pose.stance[Int(limb)])
  }
}

pub spec fn is_allowed(stance: Stance, move: Move) -> Bool {
  not stance.has(move.hold)
    and is_comfortable(Pose(stance, move.limb))
    and reaches(Pose(stance, move.limb), move.limb, move.hold)
    and is_comfortable(Pose(after(stance, move)))
}

// The first limb that's holding on and is stretched past its reach.
pub fn strain(pose: Pose) -> Strain? {
  claim (result is none) == is_comfortable(pose)

  limb = try Limb.all.first_where(limb => {
    pose.lifted != limb and not pose.can_reach(limb, pose.stance[Int(limb)])
  })

  Strain { limb, stretch: pose.stretch_to(pose.stance[Int(limb)]) }
}

pub fn after(stance: Stance, move: Move) -> Stance {
  // Only one limb moves at a time.
  claim every limb: Limb {
    result[Int(limb)] == if limb == move.limb { move.hold } else { stance[Int(limb)] }
  }

  var next = stance
  next[Int(move.limb)] = move.hold
  next
}

pub fn refusal(stance: Stance, move: Move) -> Refusal? {
  claim (result is none) == is_allowed(stance, move)

  if stance.find(move.hold) is some(at) { return :taken(Limb.all[at]) }

  reaching = Pose(stance, move.limb)
  if strain(reaching) is some(strained) { return :cannot_let_go(strained) }
  if not reaching.can_reach(move.limb, move.hold) {
    return :out_of_reach(Strain { limb: move.limb, stretch: reaching.stretch_to(move.hold) })
  }

  :cannot_hold(try strain(Pose(after(stance, move))))
}

// The moves whose hold is within reach, which is a cheap way to rule out most of the tree.
pub fn candidates(tree: Tree, stance: Stance) -> List<Move> {
  var found = List<Move>()
  for limb in Limb.all {
    reaching = Pose(stance, limb)
    for hold in tree.holds {
      if reaching.can_reach(limb, hold) { found.push(Move { limb, hold }) }
    }
  }

  found
}

pub fn allowed(tree: Tree, stance: Stance) -> List<Move> {
  candidates(tree, stance).filter(move => refusal(stance, move) is none)
}

// A point for each 10 cm that the claw travels, and one for each kilogram on the hardest-working
// claw meanwhile. Both are rounded up.
pub fn effort(stance: Stance, move: Move) -> Int {
  claim result > 0

  from = Pose(stance).place(stance[Int(move.limb)])
  to = Pose(after(stance, move)).place(move.hold)
  [a, b, c, d] = Pose(stance, move.limb).loads
  from.distance(to).ceil_div(10) + max(max(a, b), max(c, d)).ceil_div(1000)
}

pub fn is_down(stance: Stance) -> Bool { stance.any(hold => hold.y == 0) }
