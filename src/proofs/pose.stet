// Left and right are alike: a sloth that swaps its hands, or its feet, hangs just as it did.
part of pose

pub data Swap { hands: Bool, feet: Bool }

// The limb that takes this one's place.
pub spec fn twin(limb: Limb, swap: Swap) -> Limb {
  match limb {
    :left_hand => if swap.hands { :right_hand } else { limb }
    :right_hand => if swap.hands { :left_hand } else { limb }
    :left_foot => if swap.feet { :right_foot } else { limb }
    :right_foot => if swap.feet { :left_foot } else { limb }
  }
}

pub spec fn lifted_twin(lifted: Limb?, swap: Swap) -> Limb? { twin(try lifted, swap) }

// `b` is `a` after the swap.
pub spec fn are_swapped<T: Exact>(a: [T; 4], b: [T; 4], swap: Swap) -> Bool {
  hands = if swap.hands { b[0] == a[1] and b[1] == a[0] } else { b[0] == a[0] and b[1] == a[1] }
  feet = if swap.feet { b[2] == a[3] and b[3] == a[2] } else { b[2] == a[2] and b[3] == a[3] }
  hands and feet
}

pub spec fn has_four_names(stance: Stance) -> Bool {
  every a in 0..4 {
    every b in 0..4 { a == b or not are_namesakes(stance[a], stance[b]) }
  }
}

proof fn extremes_ignore_swaps(a: [Int; 4], b: [Int; 4], lifted: Limb?, swap: Swap) {
  require are_swapped(a, b, swap)
  claim extremes(a, lifted) == extremes(b, lifted_twin(lifted, swap))
}

proof fn pulls_swap(a: Stance, b: Stance, lifted: Limb?, swap: Swap) {
  require are_swapped(a, b, swap)
  claim middle(a, lifted) == middle(b, lifted_twin(lifted, swap))
  claim are_swapped(pulls_of(a, lifted), pulls_of(b, lifted_twin(lifted, swap)), swap)

  extremes_ignore_swaps(
    [a[0].x, a[1].x, a[2].x, a[3].x],
    [b[0].x, b[1].x, b[2].x, b[3].x],
    lifted,
    swap,
  )
  extremes_ignore_swaps(
    [a[0].y, a[1].y, a[2].y, a[3].y],
    [b[0].y, b[1].y, b[2].y, b[3].y],
    lifted,
    swap,
  )
}

// Holds with different names can't tie, so the same hold gets the grams that are left over.
proof fn loads_swap(a: Pose, b: Pose, a_pull: [Int; 4], b_pull: [Int; 4], swap: Swap) {
  require has_four_names(a.stance)
  require are_swapped(a.stance, b.stance, swap), are_swapped(a_pull, b_pull, swap)
  require favors_hardest(a.stance, a.loads, a_pull), favors_hardest(b.stance, b.loads, b_pull)
  claim are_swapped(a.loads, b.loads, swap)

  // Both divide the weight by the same total.
  prove a_pull[0] + a_pull[1] + a_pull[2] + a_pull[3]
    == b_pull[0] + b_pull[1] + b_pull[2] + b_pull[3]
}

pub proof fn hangs_alike(a: Stance, b: Stance, lifted: Limb?, swap: Swap) {
  require has_four_names(a), are_swapped(a, b, swap)

  spec (one, other) = (Pose(a, lifted), Pose(b, lifted_twin(lifted, swap)))
  claim are_swapped(one.loads, other.loads, swap)
  claim every hold: Hold { one.place(hold) == other.place(hold) }
  claim one.body == other.body

  pulls_swap(a, b, lifted, swap)
  loads_swap(one, other, pulls_of(a, lifted), pulls_of(b, other.lifted), swap)
  prove every hold: Hold { one.place(hold) == other.place(hold) }
  extremes_ignore_swaps(
    [one.place(a[0]).y, one.place(a[1]).y, one.place(a[2]).y, one.place(a[3]).y],
    [other.place(b[0]).y, other.place(b[1]).y, other.place(b[2]).y, other.place(b[3]).y],
    lifted,
    swap,
  )
}
