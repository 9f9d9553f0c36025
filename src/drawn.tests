// Draws the sheets of a site's first date, for tests.
import ./frame { Frame }
import ./geometry { Point }
import ./plans { Plotter }
import ./site { Site }
import ./study
import ./svg { Spot }

pub fn hour_sheets(shown: Site) -> List<Text> {
  day = study.examine(shown, shown.dates[0])
  plotter = Plotter.new(shown)
  day.hours.map(hour => plotter.hour_sheet(day, hour))
}

pub fn all_sheets(shown: Site) -> List<Text> {
  hour_sheets(shown) + [Plotter.new(shown).day_sheet(study.examine(shown, shown.dates[0]))]
}

// Where these points are on a panel.
pub fn spots(shown: Site, points: [Point]) -> List<Spot> {
  view = Frame.of(shown)
  points.map(point => Spot { x: view.x(point), y: view.y(point) })
}
