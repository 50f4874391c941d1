// Replays what the program writes to an 80 by 24 terminal, to see the colors that really reach her.
import extra/tui { Style }

data Cell { glyph: Char = ' ', style: Style = Style {} }
pub type Screen { cells: List<List<Cell>> }

const blank_row = List.filled(80, Cell {})
const end_of_frame = "?2026l"
const letters = ascii_set_where(c => c.is_letter())

// The screen as it stands after each frame.
pub fn screens(output: [u8]) -> List<Screen> {
  var frames = List<Screen>(), cells = List.filled(24, blank_row)
  var row = 0, column = 0, style = Style {}
  for piece in output.utf8_lossy().split_text("\x1b[")[1..] {
    end = piece.bytes.find_in(letters) else panic("a sequence ends in a letter")
    codes = piece[..end]
    match piece[end] {
      'm' => style = style.after_codes(codes)
      'J' => cells = List.filled(24, blank_row)
      'K' => cells[row][(if codes == "2" { 0 } else { column })..].fill(Cell {})
      'H' => {
        (down, across) = codes.cut(';')
        (row, column) = ((down.to_int() else 1) - 1, (across?.to_int() else 1) - 1)
      }
      else => if piece.starts_with(end_of_frame) { frames.push(Screen { cells }) }
    }

    for glyph in piece[end + 1..].chars {
      cells[row][column] = Cell { glyph, style }
      column += 1
    }
  }

  frames
}

pub fn Screen.text(self) -> Text {
  @cells.map(row => row.map(cell => "{cell.glyph}").join("")).join("\n")
}

// What half of a cell looks like. The halves are counted across the row.
fn Screen.look(self, row: Int, half: Int) -> Text {
  Cell { glyph, style } = @cells[row][half / 2]
  ink = if style.color is :usual { "ink" } else { "{style.color}" }
  paper = if style.background is :usual { "paper" } else { "{style.background}" }
  match (glyph, half % 2) {
    ('█', _) | ('▌', 0) | ('▐', 1) => ink
    ('▒', _) if ink != paper => "{ink} on {paper}"
    else => paper
  }
}

// Whether this half cell looks like the next one, in both of the rows that touch the gauge.
fn Screen.blends(self, half: Int) -> Bool {
  [9, 11].all(row => @look(row, half) == @look(row, half + 1))
}

// How many half cells wider than it's drawn the sighted trunk looks, by blending into what's beside
// it.
pub fn Screen.false_width(self) -> Int {
  row = @cells[9]
  first = row.find_where(cell => cell.glyph == '█') else return 0
  last = row.find_last_where(cell => cell.glyph == '█') else return 0
  left = 2 * first - if first > 0 and row[first - 1].glyph == '▐' { 1 } else { 0 }
  right = 2 * last + 1 + if row[last + 1].glyph == '▌' { 1 } else { 0 }

  var to_left = 0, to_right = 0
  while left - to_left > 0 and @blends(left - to_left - 1) { to_left += 1 }
  while right + to_right < 2 * row.size - 1 and @blends(right + to_right) { to_right += 1 }
  to_left + to_right
}
