// Finds room in a picture for each label, so that none hides another. Rows count up from 0.

// `column` is where the text begins.
pub data Label { column: Int, row: Int, text: Text }

pub type Layout { width: Int, pub readonly labels: List<Label> }
  // No two labels are written in the same place.
  claim every later in 0..@labels.size {
    every earlier in 0..later { not overlap(@labels[earlier], @labels[later]) }
  }

spec fn overlap(a: Label, b: Label) -> Bool {
  a.row == b.row and any column: Int {
    a.column <= column < a.column + a.text.size and b.column <= column < b.column + b.text.size
  }
}

pub fn Layout.new(width: Int) -> Layout { Layout { width, labels: [] } }

// Puts the label where it asks to be, or else in the nearest place that has room. A row lower is
// better than a step aside, which is better than any other row.
pub fn Layout.add(edit self, wanted: Label) {
  require wanted.column >= 0 and wanted.column + wanted.text.size <= @width
  claim @labels.last() is some(added)
    and added.text == wanted.text
    and @labels == old @labels + [added]

  var away = 0
  loop {
    for right in [0, -1, 1, -2, 2] {
      for up in [away, -1 - away] {
        label = Label { ..wanted, column: wanted.column + right, row: wanted.row + up }
        if @has_room_for(label) {
          @labels.push(label)
          return
        }
      }
    }

    away += 1
  }
}

// Labels keep a column apart, or one's letter could run into another's number.
fn Layout.has_room_for(self, label: Label) -> Bool {
  end = label.column + label.text.size
  label.row >= 0 and label.column >= 0 and end <= @width and @labels.all(other => {
    other.row != label.row or end < other.column or other.column + other.text.size < label.column
  })
}
