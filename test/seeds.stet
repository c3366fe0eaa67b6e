// A seed has to grow the same tree in every release, since players pass seeds around and compare
// their scores with par. These were recorded from the first release, so don't update them: if one
// differs, a change to growth, the rules or the search has replaced that tree.
import crc
import error
import /src/puzzle { Puzzle }
import /src/selection

data Recorded { seed: u64, par: Int, checksum: u32 }

const recorded: List<Recorded> = [
  Recorded { seed: 0, par: 490, checksum: 0xa1f76c30 },
  Recorded { seed: 1, par: 339, checksum: 0x91f3687c },
  Recorded { seed: 2, par: 330, checksum: 0x686a4f65 },
  Recorded { seed: 3, par: 368, checksum: 0x718ca881 },
  Recorded { seed: 4, par: 418, checksum: 0x71496914 },
  Recorded { seed: 5, par: 285, checksum: 0x4f44559d },
  Recorded { seed: 6, par: 364, checksum: 0xddb1d759 },
  Recorded { seed: 7, par: 455, checksum: 0xa892260b },
  Recorded { seed: 8, par: 455, checksum: 0xf2649291 },
  Recorded { seed: 9, par: 423, checksum: 0x8fb06827 },
  Recorded { seed: 999999, par: 412, checksum: 0xcb226070 },
  Recorded { seed: 4294967296, par: 383, checksum: 0x2307c51b },
  Recorded { seed: 9223372036854775808, par: 464, checksum: 0x568ce00c },
  Recorded { seed: 18446744073709551615, par: 286, checksum: 0x4b40c122 },
]

// Covers every hold and the start.
fn checksum(puzzle: Puzzle) -> u32 {
  var text = ""
  for hold in puzzle.tree.holds {
    text.add("{hold.name()} {hold.x} {hold.y} {hold.wood.name}\n")
  }

  for hold in puzzle.start { text.add("{hold.name()}\n") }
  crc.crc32(0, text)
}

fn main() {
  for expected in recorded {
    puzzle = selection.puzzle_for(expected.seed)
    found = Recorded { ..expected, par: puzzle.par(), checksum: checksum(puzzle) }
    if found != expected { fail error.other("expected {expected}, but found {found}") }
  }
}
