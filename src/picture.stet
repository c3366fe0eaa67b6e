// Draws the tree as the sloth bends it, in plain ASCII.
import ./layout { Label, Layout }
import ./pose { Limb, Point, Pose }
import ./tree { Hold, Tree, Wood, max_spread }

// The size of a character, in centimeters.
const column_width = 8
const row_height = 20

// This leaves room for the longest branch and its letter, in 80 columns.
const trunk_column = max_spread / column_width + 2

table bark(wood: Wood) -> Str {
  :root            => "_"
  :rigid or :stiff => "="
  :springy         => "-"
  :whippy          => "~"
}

const face = "(-.-)"
const crown: List<Text> = ["&&&&\\|/&&&&", "&&&&&&&"]

// Rows count up from the ground.
data Cell { column: Int, row: Int }

fn cell_at(point: Point) -> Cell {
  Cell {
    column: trunk_column + point.x / column_width,
    row: (point.y + row_height / 2).floor_div(row_height),
  }
}

type Canvas { rows: List<List<u8>> }

fn Canvas.write(edit self, column: Int, row: Int, text: Str) {
  for at, byte in text.bytes { @rows[row][column + at] = byte }
}

fn Canvas.center(edit self, column: Int, row: Int, text: Str) {
  @write(column - text.size / 2, row, text)
}

// Each hold shows its number, and those in `offered` show their whole names.
pub fn draw(tree: Tree, pose: Pose, offered: [Hold]) -> Text {
  highest = tree.holds.max_by(hold => hold.y) else panic("a tree has holds")
  top = cell_at(Point { x: 0, y: highest.y }).row
  blank = List.filled(2 * trunk_column + 1, u8(' '))
  var canvas = Canvas { rows: List.filled(top + 1 + crown.size, blank) }

  canvas.write(0, 0, "_".repeat(blank.size))
  for branch in tree.holds.chunks_by(hold => hold.branch) { canvas.draw_branch(branch, pose) }
  for row in 0..=top {
    canvas.center(trunk_column, row, if row == 0 { "/###\\" } else { "|#|" })
  }

  for at, leaves in crown { canvas.center(trunk_column, top + 1 + at, leaves) }

  var layout = Layout(blank.size)
  for branch in tree.holds.chunks_by(hold => hold.branch) {
    for hold in branch { layout.add(hold_label(hold, pose, offered)) }
    layout.add(letter_label(branch[branch.size - 1], pose))
  }

  // On a steep branch the body rounds to the same row as some holds, and it's the face that moves.
  body = cell_at(pose.body)
  layout.add(Label { column: body.column - face.size / 2, row: body.row, text: face })
  placed = layout.labels[layout.labels.size - 1]
  nose = Cell { column: placed.column + face.size / 2, row: placed.row }
  for limb in Limb.all {
    if pose.lifted != limb {
      canvas.draw_limb(cell_at(pose.place(pose.stance[Int(limb)])), nose)
    }
  }

  // The labels go on last, so that no limb or bark hides one.
  for label in layout.labels { canvas.write(label.column, label.row, label.text) }
  canvas.rows.reversed().map(row => row.trim_end().utf8_lossy()).join("\n")
}

// It runs from the hold toward the trunk, which keeps it clear of the branch's letter.
fn hold_label(hold: Hold, pose: Pose, offered: [Hold]) -> Label {
  claw = Limb.all.first_where(limb => pose.lifted != limb and pose.stance[Int(limb)] == hold)
  text = match claw {
    some(limb) => limb.code.upper_ascii()
    none => if offered.has(hold) { hold.name() } else { "{hold.number}" }
  }

  cell = cell_at(pose.place(hold))
  Label {
    column: if hold.x < 0 { cell.column } else { cell.column + 1 - text.size },
    row: cell.row,
    text,
  }
}

fn letter_label(tip: Hold, pose: Pose) -> Label {
  cell = cell_at(pose.place(tip))
  Label { column: cell.column + 2 * tip.x.sign(), row: cell.row, text: "{Char(tip.branch)}" }
}

// Joins the holds with straight lines, from the trunk outward, and leaves a gap at the tip.
fn Canvas.draw_branch(edit self, holds: [Hold], pose: Pose) {
  outward = holds[0].x.sign()
  var from = cell_at(Point { x: 0, y: holds[0].y })
  for hold in holds {
    to = cell_at(pose.place(hold))
    columns = (to.column - from.column).abs()
    for step in 1..=columns {
      rise = (2 * (to.row - from.row) * step + columns).floor_div(2 * columns)
      @write(from.column + outward * step, from.row + rise, bark(hold.wood))
    }

    from = to
  }

  @write(from.column + outward, from.row, " ")
}

// Slants from the claw to the body's row, and then runs level.
fn Canvas.draw_limb(edit self, claw: Cell, body: Cell) {
  var at = claw
  while at != body {
    (right, up) = ((body.column - at.column).sign(), (body.row - at.row).sign())
    at = Cell { column: at.column + right, row: at.row + up }
    is_level = up >= 0 and at.row == body.row
    slant = if right == 0 { "|" } else if right == up { "/" } else { "\\" }
    @write(at.column, at.row, if is_level { "_" } else { slant })
  }
}
