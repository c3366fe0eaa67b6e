import random { Rng }
import ./growth
import ./samples { branch_through, hold, sapling, stance }

test "near the trunk a branch hardly bends, and an offered hold shows its name" {
  tree = sapling(140, :whippy)
  expect draw(tree, Pose(stance(tree, "a1 a4 a2 a3")), [hold(tree, "a5")]).lines() == [
    `                                    &&&&&&&`,
    `                                  &&&&\|/&&&&`,
    `                                      |#|LH~~LF~~RF~~RH~a5~~`,
    `                                      |#|  \__(-.-)__/      ~6~~~7 a`,
    `                                      |#|`,
    `                                      |#|`,
    `                                      |#|`,
    `                                      |#|`,
    `                                      |#|`,
    `_____________________________________/###\1___2___3___4__5___6___7 r___________`,
  ]
}

test "at its tip a branch droops, no claw covers the face, and a lifted limb isn't on its hold" {
  tree = sapling(140, :whippy)
  expect draw(tree, Pose(stance(tree, "a4 a7 a5 a6"), :left_hand), []).lines()[2..7] == [
    `                                      |#|~1~~~2~~`,
    `                                      |#|        ~3~~~4~`,
    `                                      |#|               LF~~`,
    `                                      |#|                 \ RF~~RH a`,
    `                                      |#|                  (-.-)/`,
  ]
}

test "on the left, a claw at the tip keeps clear of the branch's letter" {
  tree = Tree { holds: sapling(140, :stiff).holds.map(hold => Hold { ..hold, x: -hold.x }) }
  expect draw(tree, Pose(stance(tree, "a7 a4 a6 a5")), []).contains(" a LH==LF==RF=RH==3")
}

fn picture_of(tree: Tree, held: Str, offered: Str) -> Text {
  draw(tree, Pose(stance(tree, held)), offered.words().map(name => hold(tree, name)))
}

// The top branch of tree 196, which bends steeply enough to leave the face no room in two rows.
fn steep_branch() -> Tree {
  points = "-24,530 -64,530 -96,530 -120,530 -152,530 -176,530 -208,530"
  Tree { holds: branch_through('a', :whippy, points) }
}

test "on a steep branch, no claw covers the face" {
  expect picture_of(steep_branch(), "a7 a5 a3 a6", "a2 a4").contains("(-.-)")
}

test "on a steep branch, the face doesn't hide a hold that's offered" {
  expect picture_of(steep_branch(), "a4 a7 a3 a6", "a2 a5").contains("a5")
}

test "a branch that sags onto another keeps its letter" {
  // These are from tree 21718650.
  tree = Tree {
    holds: branch_through(
      'a',
      :whippy,
      "40,542 64,542 96,542 120,543 152,543 184,543 208,544 232,544",
    ) + branch_through('c', :stiff, "32,410 56,413 80,415 120,420 152,423 192,428 232,432 256,435"),
  }

  expect picture_of(tree, "a5 c8 a6 a8", "").contains("a")
}

fn letters_and_digits(text: Str) -> List<u8> {
  text.bytes.filter(byte => byte.is_letter() or byte.is_digit()).sorted()
}

// Hangs the sloth from any four of `nearby`, and offers it some of the others. The picture has to
// show the face, and every claw, hold and branch's letter, whole and just once.
fn expect_nothing_hidden(tree: Tree, take nearby: List<Hold>, lifted: Limb?, edit rng: Rng) {
  rng.shuffle(edit nearby)
  pose = Pose([nearby[0], nearby[1], nearby[2], nearby[3]], lifted)
  offered = nearby[4..rng.between(4, nearby.size)]

  var wanted: List<Text> = ["(-.-)"]
  for hold in tree.holds {
    if hold.number == 1 { wanted.push("{Char(hold.branch)}") }
    claw = Limb.all.first_where(limb => lifted != limb and pose.stance[Int(limb)] == hold)
    wanted.push(match claw {
      some(limb) => limb.code.upper_ascii()
      none => if offered.has(hold) { hold.name() } else { "{hold.number}" }
    })
  }

  shown = draw(tree, pose, offered)
  for part in wanted { expect shown.contains(part) }
  expect letters_and_digits(shown) == letters_and_digits(wanted.join(""))

  // A letter that ran into another branch's number would read as a hold that's offered.
  for hold in tree.holds { expect shown.contains(hold.name()) == offered.has(hold) }
}

test "nothing is hidden, wherever the sloth is on a grown branch" (seed: u64, lifted: Limb?) {
  var rng = random.new(seed)
  tree = growth.grow(edit rng)
  for branch in tree.holds.chunks_by(hold => hold.branch) {
    if branch[0].wood == :root { continue }
    expect_nothing_hidden(tree, branch, lifted, edit rng)

    // It's steepest with all the weight near the tip.
    expect_nothing_hidden(tree, branch.last_items(5), lifted, edit rng)
  }
}

test "nothing is hidden where one branch sags onto another" (seed: u64, lifted: Limb?) {
  var rng = random.new(seed)
  (side, gap, inward) = (each(-1, 1), rng.between(40, 120), 8 * rng.below(3))
  upper = steep_branch().holds.map(hold => Hold { ..hold, x: side * (16 - hold.x) })
  lower =
    upper.map(hold => Hold { ..hold, branch: 'b', x: hold.x - side * inward, y: hold.y - gap })
  expect_nothing_hidden(Tree { holds: upper + lower }, upper[2..] + lower[5..], lifted, edit rng)
}
