// Where a frame has the rows of its list, so that a click can be held to what was drawn.

// Lines count from 0 at the top of the screen, and each row takes one.
pub data Layout {
  selected_row: Size = 0,
  // The rows that are in view, and the line that has the first of them.
  first_row: Size = 0,
  end_row: Size = 0,
  first_line: Size = 0,
  // The lines that a question is drawn over.
  first_covered: Int = 0,
  end_covered: Int = 0,
}

pub fn Layout.row_on(self, line: Int) -> Size? {
  if line < @first_line or @first_covered <= line < @end_covered { return none }
  if line - @first_line < @end_row - @first_row { @first_row + (line - @first_line) } else { none }
}
