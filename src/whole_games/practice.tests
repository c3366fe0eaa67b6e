// Practice starts on a branch, and stays out of the diary.
import server/scenarios { read_file, run_command, write_file }
import /src/samples { climb_from, tree_seven }
import /src/session
import /src/wording
import ./diary_lines { down_at_par, hinted_best_on_five, nearly, nearly_down, on_seven }
import ./helpers { as_typed, ask, listed, open_game, screen, with_game }

test "practice starts on the branch, and gets down at its own par" with scenarios {
  with_game(() => {
    result = run_command("5 --from h", input: "hint\nrf h5\nrh r1\n")
    expect result.exit_code == 0 and result.stderr == ""
    expect result.stdout.lines()[..41] == [
      `THE SLOTH GOES DOWN (tree 5)`,
      `It's that day of the week. Get a claw to a root, r or s, one limb at a time.`,
      `You weigh 6,000 g, and branches bend: === is stiff, --- springy, ~~~ whippy.`,
      `You practice from branch h.`,
      `                                    &&&&&&&`,
      `                                  &&&&\|/&&&&`,
      `                                      |#|              ==5===6====7==8 a`,
      `                                      |#|=1====2==3==4=`,
      `                                      |#|`,
      `                                      |#|`,
      `           b 7===6=                   |#|`,
      `                   =5====4==3===2===1=|#|          -4--5----6--7---8 c`,
      `                                      |#|--1--2--3-`,
      `                                      |#|`,
      `                                      |#|`,
      `            d 7~~6~~5~~~4~            |#|`,
      `                          ~3~~~2~~~~1~|#|              ~5 e`,
      `                                      |#|~1~~2~~~3~~~4~`,
      `                                      |#|`,
      `                                      |#|`,
      `                                      |#|`,
      `                                      |#|                             =9 g`,
      `                 f 5~~4~~~3~~~2~~~~1~~|#|   =2====3==4==5===6==7====8=`,
      `                                      |#|=1=`,
      `                                      |#|`,
      `                                      |#|`,
      `                                      |#|`,
      `                                      |#|                  ~~6 i`,
      `        h 8----7---h6-h5-LH--LF-RF-RH-|#|~~1~~2~~~3~~4~~5~~`,
      `                          \_(-.-)_/   |#|`,
      `                                      |#|`,
      `                                      |#|`,
      `                                      |#|`,
      `____________r 3_____2_____1__________/###\________1_____2_____3 s______________`,
      `lh left hand  on h4  1,350 g  47/80 cm`,
      `rh right hand on h1  1,319 g  48/80 cm  -> h5 h6`,
      `lf left foot  on h3  1,729 g  27/70 cm  -> h5`,
      `rf right foot on h2  1,602 g  30/70 cm  -> h5`,
      `Effort 0 after 0 moves. Par is 28.`,
      `Next grip? Type one like "rh h5", or hint, undo, help or quit.`,
      `Try rf h5.`,
    ]

    expect result.stdout.lines().last_items(4) == [
      "Effort 28 after 2 moves. Par is 28.",
      "Your right hand closes on r1, for 16 effort.",
      "The tip of branch h sinks 2 cm.",
      "The ground! You do what you came for. No sloth could have done less.",
    ]
  })
}

test "in practice, restart goes back to the branch, and undo goes no further" with scenarios {
  with_game(() => {
    var climb = climb_from(tree_seven(), "f1 f4 f2 f3")
    (perch, prompt) = (screen(climb), wording.prompt(climb))
    stuck = "There's no move to undo.\n{prompt}\n"
    shown =
      run_command("7 --from f", input: "undo\nlf f5\nlh a1\nlh f6\nundo\nrestart\nundo\nquit\n")
    expect shown.exit_code == 0
    expect shown.stdout.starts_with(
      "{wording.welcome(7)}\nYou practice from branch f.\n{perch}{stuck}"
    )
    expect shown.stdout.contains(
      "No: reaching a1 would stretch your left hand to 357 cm, past its 80."
    )
    expect shown.stdout.contains("\nEffort 30 after 2 moves. Par is 125.\n")

    _ = session.respond(edit climb, "lf f5")
    expect shown.stdout.ends_with("{screen(climb)}{perch}{stuck}It can wait another day.\n")
  })
}

test "practice lists the diary, but resumes nothing, saves nothing and sets no best"
    with scenarios {
  set_time_limit(120s)
  with_game(() => {
    kept = "{hinted_best_on_five}{on_seven}5 climb unaided 16 285 lh a5\n"
    entries = [
      "Tree 5: best 285, par 285, hinted.",
      "Tree 5: 16 so far, par 285, unaided.",
      "Tree 7: 14 so far, par 455, unaided.",
    ]

    write_file("diary.txt", kept)
    result = run_command("5 --from H --diary diary.txt", input: "rf h5\ndiary\nrh r1\n")
    expect result.exit_code == 0 and listed(result) == entries
    expect result.stdout.contains("\nYou practice from branch h.\n")
    expect result.stdout.ends_with("No sloth could have done less.\n")
    expect read_file("diary.txt") == kept

    next = run_command("--diary diary.txt", input: "diary\nquit\n")
    expect next.stdout.starts_with("{wording.welcome(5)}\nYou wake where you left off.\n")
    expect next.stdout.contains("\nEffort 16 after 1 move. Par is 285.\n")
      and listed(next) == entries
  })
}

test "the diary chooses the tree to practice, and even branch a stays out of it" with scenarios {
  with_game(() => {
    write_file("diary.txt", hinted_best_on_five + on_seven)
    result = run_command("--diary diary.txt --from a", input: "lh c3\ndiary\nquit\n")
    top = screen(climb_from(tree_seven(), "a1 a4 a2 a3"))
    expect result.exit_code == 0
    expect result.stdout.starts_with("{wording.welcome(7)}\nYou practice from branch a.\n{top}")
    expect listed(result)
      == ["Tree 5: best 285, par 285, hinted.", "Tree 7: 14 so far, par 455, unaided."]
    expect read_file("diary.txt") == hinted_best_on_five + on_seven
  })
}

test "a whole descent in practice doesn't create a missing diary" with scenarios {
  with_game(() => {
    grips = as_typed("{nearly} rh s3")
    result = run_command("58 --from a --diary diary.txt", input: "hint\ndiary\n{grips}")
    expect result.exit_code == 0 and listed(result) == ["Your diary is empty."]
    expect result.stdout.ends_with("No sloth could have done less.\n")
    expect read_file("diary.txt") is none
    expect listed(run_command("58 --from d", input: "diary\n"))
      == ["You have no diary. Start with --diary FILE to keep one."]
  })
}

test "practice leaves alone what another game saves meanwhile" with scenarios {
  with_game(() => {
    write_file("diary.txt", nearly_down)
    (practice, real) = (open_game("--diary diary.txt --from i"), open_game("--diary diary.txt"))
    expect ask(real, "rh s3").ends_with("New best: 394, unaided.\n")
    for line in ["hint", "restart"] { _ = ask(practice, line) }
    expect ask(practice, "diary").starts_with("Tree 58: 379 so far, par 394, unaided.\nNext")
    practice.close_input()
    expect practice.wait_for_exit(1m) == 0 and read_file("diary.txt") == down_at_par
  })
}
