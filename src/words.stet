// Names and amounts, as the log and the screen both write them.
import ./town { crew_count }

pub const crew_names: [Str; crew_count] = ["Ada", "Bepi", "Cleo"]

pub fn clock(hour: Size) -> Text { "Day {hour / 24 + 1} {(hour % 24).zero_pad(2)}:00" }

pub fn span(hours: Size) -> Text {
  if hours < 72 { "{hours}h" } else { "{hours / 24}d {hours % 24}h" }
}

expect clock(0) == "Day 1 00:00" and clock(47) == "Day 2 23:00"
expect span(71) == "71h" and span(100) == "4d 4h"
