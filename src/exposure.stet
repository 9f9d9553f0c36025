// Sorts sample squares into sunny, already shaded and newly shaded, at one moment and over a day.

pub type Exposure = sunny | already_shaded | newly_shaded

pub data Counts { sunny: Size = 0, already_shaded: Size = 0, newly_shaded: Size = 0 }

pub fn Counts.total(self) -> Int { @sunny + @already_shaded + @newly_shaded }

// The squares that would be sunny without the extension.
pub fn Counts.formerly_sunny(self) -> Int { @sunny + @newly_shaded }

pub fn count(squares: [Exposure]) -> Counts {
  claim result.sunny + result.already_shaded + result.newly_shaded == squares.size
  claim result.sunny == squares.count(square => square is :sunny)
  claim result.already_shaded == squares.count(square => square is :already_shaded)
  claim result.newly_shaded == squares.count(square => square is :newly_shaded)

  var counts = Counts {}
  for square in squares {
    match square {
      :sunny => counts.sunny += 1
      :already_shaded => counts.already_shaded += 1
      :newly_shaded => counts.newly_shaded += 1
    }
  }

  counts
}

// Takes the existing shade away from the extension's. Each list says which squares are in that
// shade.
pub fn subtract(existing: [Bool], extension: [Bool]) -> List<Exposure> {
  require existing.size == extension.size

  claim result.size == existing.size
  claim every i in 0..existing.size {
    (result[i] is :already_shaded) == existing[i]
      and (result[i] is :newly_shaded) == (extension[i] and not existing[i])
  }

  List.filled_by(existing.size, i => {
    if existing[i] { :already_shaded } else if extension[i] { :newly_shaded } else { :sunny }
  })
}

// The minutes of sun that a square keeps, and those that the extension takes from it.
pub data Sunlight { kept: Size = 0, lost: Size = 0 }

// Adds a stretch of the day, through which the squares were as `now` says.
pub fn add_minutes(edit squares: [Sunlight], now: [Exposure], minutes: Size) {
  require squares.size == now.size

  claim every i in 0..now.size {
    squares[i].kept == (old squares)[i].kept + (if now[i] is :sunny { minutes } else { 0 })
      and squares[i].lost
        == (old squares)[i].lost + (if now[i] is :newly_shaded { minutes } else { 0 })
  }

  for i, edit square in squares {
    square.kept += if now[i] is :sunny { minutes } else { 0 }
    square.lost += if now[i] is :newly_shaded { minutes } else { 0 }
  }
}

// Over a day, a square is sunny if it gets at least the minutes that it needs, not necessarily in a
// row.
pub fn Sunlight.exposure(self, needed: Int) -> Exposure {
  claim (result is :sunny) == (@kept >= needed)
  claim (result is :already_shaded) == (@kept + @lost < needed)

  // The extension is never blamed for a square that it took no sun from.
  claim if @lost == 0 { result is not :newly_shaded }

  if @kept >= needed { return :sunny }
  if @kept + @lost >= needed { :newly_shaded } else { :already_shaded }
}
