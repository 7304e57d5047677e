import extra/tui { Frame }
import ./reading { is_red, style_of }
import ./town { with_vitals }
import ./vitals { Vitals }

fn gauges_of(town: Town) -> Frame {
  var session = ui.Session.new((80, 2))
  session.render((edit provider) => with ui.View = edit provider { gauges(town) })
}

// Whether each of the three gauges' figures is red.
fn red_figures(frame: Frame) -> List<Bool> {
  frame.runs()[0].filter(part => part.text.has('%')).map(part => part.style.color is :red)
}

test "the power's figure is red under 20%, and the heat's over 80%" {
  power = each(0, 1999, 2000, 10_000)
  heat = each(0, 8000, 8001, 10_000)
  expect red_figures(gauges_of(with_vitals(Vitals { power, heat })))
    == [power < 2000, heat > 8000, false]
}

test "the gauges redden for each trouble in a lost game, and for nothing else" {
  var troubles = Set<Text>()
  for speed in [0, 4, 10] {
    var town = App.new(20).town
    town.speed = speed
    for _ in 0..3 { _ = town.send_crew() }
    while town.outcome() is none {
      hull = town.vitals.hull
      _ = town.pass_hour()
      (frame, levels, railway) = (gauges_of(town), town.vitals, town.railway)
      expect red_figures(frame) == [levels.power < 2000, levels.heat > 8000, levels.hull < hull]
      expect is_red(frame, "Ore  {railway.ore} t") == not railway.can_pay()
      if not railway.can_pay() { troubles.add("ore") }

      (doing, is_trouble) = match town.activity {
        :out_of_track => ("NO TRACK", true)
        :out_of_power => ("NO POWER", true)
        else => (town.activity.name, false)
      }

      expect is_red(frame, doing) == is_trouble
      if is_trouble { troubles.add(doing) }
    }
  }

  expect troubles == Set.of(["ore", "NO TRACK", "NO POWER"])
}

fn log_line_of(tone: Tone) -> Frame {
  var session = ui.Session.new((80, 1))
  session.render((edit provider) => with ui.View = edit provider {
    log_line(Entry { hour: 0, tone, text: "News" })
  })
}

test "just the log's warnings are red, and no two of its tones look alike" {
  (tone, other) = (each(Tone.all), each(Tone.all))
  expect is_red(log_line_of(tone), "News") == (tone is :warning)
  expect (style_of(log_line_of(tone), "News") == style_of(log_line_of(other), "News"))
    == (tone == other)
}
