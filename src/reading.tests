// Ways to read a screen's words and colors, for the tests of several modules.
import extra/tui { Color, Frame, Style }

pub data Cell { char: Char, style: Style }

pub fn cells_of(frame: Frame) -> List<List<Cell>> {
  frame.runs().map(runs => {
    var cells = List<Cell>()
    for run in runs {
      for char in run.text.chars { cells.push(Cell { char, style: run.style }) }
    }

    cells
  })
}

pub fn text_of(cells: [Cell]) -> Text { cells.map(cell => "{cell.char}").join("") }

// The style of the first place that shows `text`, all of which has to be in that style.
pub fn style_of(frame: Frame, text: Str) -> Style {
  for row in cells_of(frame) {
    (before, some(_)) = text_of(row).cut_text(text) else continue
    cells = row[before.char_count()..].first_items(text.char_count())
    expect cells.all(cell => cell.style == cells[0].style)
    return cells[0].style
  }

  panic("{text} isn't in {frame.text()}")
}

pub fn is_red(frame: Frame, text: Str) -> Bool {
  style = style_of(frame, text)
  style.color is :red and style.background is :usual and not style.dim
}

// Red, green and blue, as a typical terminal shows them.
fn channels(color: Color) -> [Int; 3] {
  match color {
    :rgb(red, green, blue) => [Int(red), Int(green), Int(blue)]
    :black => [0, 0, 0]
    :red => [205, 0, 0]
    :green => [0, 205, 0]
    :yellow => [205, 205, 0]
    :blue => [0, 0, 238]
    :magenta => [205, 0, 205]
    :cyan => [0, 205, 205]
    :white => [229, 229, 229]
    :usual | :numbered(_) => panic("{color} could be any color")
  }
}

pub fn is_sunny(color: Color) -> Bool {
  [red, green, blue] = channels(color)
  red >= 192 and green >= 160 and blue < green
}

pub fn is_dark(color: Color) -> Bool { channels(color).all(level => level < 96) }

// Whether the ink is far from its background in at least one of red, green and blue.
pub fn is_legible(style: Style) -> Bool {
  (ink, background) = (channels(style.color), channels(style.background))
  any at in 0..3 { (ink[at] - background[at]).abs() >= 128 }
}

pub fn row_of(screen: Str, title: Str) -> Text {
  screen.lines().first_where(row => row.starts_with(title)) else panic("there's no {title} row")
}

// The screen's text, with one space between words, and no gauges' bars.
pub fn words_of(screen: Str) -> Text {
  screen.replace("█", "").replace("░", "").words().list().join(" ")
}
