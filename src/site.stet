// A site that has been read and checked: what stands on it, what's proposed, and how to study it.
import time
import ./geometry { Polygon }
import ./grid { Grid }
import ./shadow { Building, Fence }
import ./sun
import ./threshold { Threshold }

pub type SquareSide = Decimal(2) where 0 < it <= 100, "must be from 0.01 to 100 metres"
pub type Hours = Decimal(2) where 0 < it <= 24, "must be above 0 and at most 24"
pub type Step = Int where 1 <= it <= 60 and 60 % it == 0, "must be a number that divides 60"

pub data Garden { name: Text, outline: Polygon, grid: Grid } where grid.size > 0

pub data Site {
  title: Text,
  place: sun.Place,
  north: F64,  // Degrees clockwise from the top of the plan to true north.
  dates: List<time.Date>,
  sun_hours: Hours,
  threshold: Threshold?,
  lowest_sun: F64,     // Sun below this altitude, in degrees, isn't counted.
  square: SquareSide,  // In metres.
  step_minutes: Step,
  whole_percentages: Bool,
  buildings: List<Building>,  // These and `fences` all stand today, even if they're to come down.
  extension: List<Building>,
  fences: List<Fence>,
  new_fences: List<Fence>,
  gardens: List<Garden>,
}

pub fn Site.kept_buildings(self) -> List<Building> {
  @buildings.filter(building => not building.is_demolished)
}

pub fn Site.demolished_buildings(self) -> List<Building> {
  @buildings.filter(building => building.is_demolished)
}

pub fn Site.kept_fences(self) -> List<Fence> { @fences.filter(fence => not fence.is_demolished) }
pub fn Site.demolished_fences(self) -> List<Fence> { @fences.filter(fence => fence.is_demolished) }

pub fn Site.has_demolition(self) -> Bool {
  @buildings.any(building => building.is_demolished) or @fences.any(fence => fence.is_demolished)
}

// The gardens' positions in their list, from the fewest squares to the most. On a tie, the first
// listed comes first.
pub fn Site.gardens_by_size(self) -> List<Int> {
  List.filled_by(@gardens.size, i => i).sorted_by(i => @gardens[i].grid.size)
}
