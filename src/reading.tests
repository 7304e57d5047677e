// Ways to read a screen's colors, for the tests of several modules.
import extra/tui { Frame, Style }

pub data Cell { char: Char, style: Style }

pub fn cells_of(frame: Frame) -> List<List<Cell>> {
  frame.runs().map(runs => {
    var cells = List<Cell>()
    for run in runs {
      for char in run.text.chars { cells.push(Cell { char, style: run.style }) }
    }

    cells
  })
}

pub fn text_of(cells: [Cell]) -> Text { cells.map(cell => "{cell.char}").join("") }

// The style of the first place that shows `text`, all of which has to be in that style.
pub fn style_of(frame: Frame, text: Str) -> Style {
  for row in cells_of(frame) {
    (before, some(_)) = text_of(row).cut_text(text) else continue
    cells = row[before.char_count()..].first_items(text.char_count())
    expect cells.all(cell => cell.style == cells[0].style)
    return cells[0].style
  }

  panic("{text} isn't in {frame.text()}")
}

pub fn is_red(frame: Frame, text: Str) -> Bool {
  style = style_of(frame, text)
  style.color is :red and style.background is :usual and not style.dim
}
