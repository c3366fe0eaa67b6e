import ./samples { hold, sapling, stance }

test "near the trunk a branch hardly bends, and an offered hold shows its name" {
  tree = sapling(140, :whippy)
  expect draw(tree, Pose(stance(tree, "a1 a4 a2 a3")), [hold(tree, "a5")]).lines() == [
    `                                    &&&&&&&`,
    `                                  &&&&\|/&&&&`,
    `                                      |#|LH~~LF~~RF~~RH~a5~~`,
    `                                      |#|  \__(-.-)__/      ~6~~~7 a`,
    `                                      |#|`,
    `                                      |#|`,
    `                                      |#|`,
    `                                      |#|`,
    `                                      |#|`,
    `_____________________________________/###\1___2___3___4__5___6___7 r___________`,
  ]
}

test "at its tip a branch droops, no claw covers the face, and a lifted limb isn't on its hold" {
  tree = sapling(140, :whippy)
  expect draw(tree, Pose(stance(tree, "a4 a7 a5 a6"), :left_hand), []).lines()[2..7] == [
    `                                      |#|~1~~~2~~`,
    `                                      |#|        ~3~~~4~`,
    `                                      |#|               LF~~`,
    `                                      |#|                 \ RF~~RH a`,
    `                                      |#|                  (-.-)/`,
  ]
}

test "on the left, a claw at the tip keeps clear of the branch's letter" {
  tree = Tree { holds: sapling(140, :stiff).holds.map(hold => Hold { ..hold, x: -hold.x }) }
  expect draw(tree, Pose(stance(tree, "a7 a4 a6 a5")), []).contains(" a LH==LF==RF=RH==3")
}
