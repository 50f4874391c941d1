// Reads back what's on the screen.
import unicode
import ./app { App }

pub data Outcome { state: App, screen: Text, has_quit: Bool }

// The screen's rows, with one space between words.
pub fn Outcome.rows(self) -> List<Text> {
  @screen.lines().map(line => line.words().list().join(" "))
}

// The words in these rows, leaving out so many columns on the left.
pub fn words_from_column(rows: [Str], column: Size) -> List<Text> {
  var words = List<Text>()
  for row in rows {
    for word in row[unicode.first_graphemes(row, column).size..].words() { words.push(word) }
  }

  words
}

// How wide the sighted trunk is drawn in the row above the gauge, in half cells.
pub fn drawn_width(screen: Str) -> Int {
  rows = screen.lines()
  above = rows[(rows.find_where(row => row.contains("[====]")) else panic("there's a gauge")) - 1]
  2 * above.count("█") + above.count("▐█") + above.count("█▌")
}

// The number that follows this label on the screen.
pub fn number_after(label: Str, screen: Str) -> F64 {
  rest = screen.cut_text(label).1 else panic("the label is on the screen")
  rest.words().first()?.replace(",", "").trim_suffix(".").to_float()
    else panic("a number follows the label")
}

pub fn expect_shown(screen: Str, phrases: [Text]) {
  for phrase in phrases { expect screen.contains(phrase) }
}
