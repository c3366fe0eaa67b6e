// Draws the tree as the sloth bends it, in plain ASCII.
import ./pose { Limb, Point, Pose }
import ./tree { Hold, Tree, Wood, max_spread }

// The size of a character, in centimeters.
const column_width = 8
const row_height = 20

// This leaves room for the longest branch and its letter, in 80 columns.
const trunk_column = max_spread / column_width + 2

table bark(wood: Wood) -> Str {
  :root    => "_"
  :stiff   => "="
  :springy => "-"
  :whippy  => "~"
}

const face = "(-.-)"
const crown: List<Text> = ["&&&&\\|/&&&&", "&&&&&&&"]

// Rows count up from the ground.
data Cell { column: Int, row: Int }

fn cell_at(point: Point) -> Cell {
  Cell {
    column: trunk_column + point.x / column_width,
    row: (point.y + row_height / 2).floor_div(row_height),
  }
}

type Canvas { rows: List<List<u8>> }

fn Canvas.write(edit self, column: Int, row: Int, text: Str) {
  for at, byte in text.bytes { @rows[row][column + at] = byte }
}

fn Canvas.center(edit self, column: Int, row: Int, text: Str) {
  @write(column - text.size / 2, row, text)
}

// Each hold shows its number, and those in `offered` show their whole names.
pub fn draw(tree: Tree, pose: Pose, offered: [Hold]) -> Text {
  highest = tree.holds.max_by(hold => hold.y) else panic("a tree has holds")
  top = cell_at(Point { x: 0, y: highest.y }).row
  blank = List.filled(2 * trunk_column + 1, u8(' '))
  var canvas = Canvas { rows: List.filled(top + 1 + crown.size, blank) }

  canvas.write(0, 0, "_".repeat(blank.size))
  for branch in tree.holds.chunks_by(hold => hold.branch) { canvas.draw_branch(branch, pose) }
  for row in 0..=top {
    canvas.center(trunk_column, row, if row == 0 { "/###\\" } else { "|#|" })
  }

  for at, leaves in crown { canvas.center(trunk_column, top + 1 + at, leaves) }

  // What matters more is drawn later, so that it isn't hidden.
  body = face_cell(tree, pose)
  holding = Limb.all.filter(limb => pose.lifted != limb)
  for limb in holding {
    canvas.draw_limb(cell_at(pose.place(pose.stance[Int(limb)])), body)
  }

  for hold in tree.holds {
    label = if offered.has(hold) { hold.name() } else { "{hold.number}" }
    canvas.mark(pose.place(hold), label)
  }

  canvas.center(body.column, body.row, face)
  for limb in holding {
    canvas.mark(pose.place(pose.stance[Int(limb)]), limb.code.upper_ascii())
  }

  canvas.rows.reversed().map(row => row.trim_end().utf8_lossy()).join("\n")
}

// On a steep branch the body rounds to the same row as the holds, so the face may go a row lower.
fn face_cell(tree: Tree, pose: Pose) -> Cell {
  exact = cell_at(pose.body)
  lower = Cell { ..exact, row: exact.row - 1 }
  is_clearer = (hidden_by_face(lower, pose.stance, pose), hidden_by_face(lower, tree.holds, pose))
    < (hidden_by_face(exact, pose.stance, pose), hidden_by_face(exact, tree.holds, pose))
  if lower.row >= 0 and is_clearer { lower } else { exact }
}

fn hidden_by_face(center: Cell, holds: [Hold], pose: Pose) -> Int {
  holds.count(hold => {
    cell = cell_at(pose.place(hold))
    cell.row == center.row and (cell.column - center.column).abs() <= face.size / 2 + 1
  })
}

// A label runs from its hold toward the trunk, which keeps it clear of the branch's letter.
fn Canvas.mark(edit self, point: Point, text: Str) {
  cell = cell_at(point)
  @write(if point.x < 0 { cell.column } else { cell.column + 1 - text.size }, cell.row, text)
}

// Joins the holds with straight lines, from the trunk outward, and puts the letter past the tip.
fn Canvas.draw_branch(edit self, holds: [Hold], pose: Pose) {
  outward = holds[0].x.sign()
  var from = cell_at(Point { x: 0, y: holds[0].y })
  for hold in holds {
    to = cell_at(pose.place(hold))
    columns = (to.column - from.column).abs()
    for step in 1..=columns {
      rise = (2 * (to.row - from.row) * step + columns).floor_div(2 * columns)
      @write(from.column + outward * step, from.row + rise, bark(hold.wood))
    }

    from = to
  }

  @write(from.column + outward, from.row, " ")
  @write(from.column + 2 * outward, from.row, "{Char(holds[0].branch)}")
}

// Slants from the claw to the body's row, and then runs level.
fn Canvas.draw_limb(edit self, claw: Cell, body: Cell) {
  var at = claw
  while at != body {
    (right, up) = ((body.column - at.column).sign(), (body.row - at.row).sign())
    at = Cell { column: at.column + right, row: at.row + up }
    is_level = up >= 0 and at.row == body.row
    slant = if right == 0 { "|" } else if right == up { "/" } else { "\\" }
    @write(at.column, at.row, if is_level { "_" } else { slant })
  }
}
