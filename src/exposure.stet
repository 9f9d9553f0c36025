// Sorts sample squares into sunny, already shaded and newly shaded, at one moment and over a day.

// A square is already shaded if it's still shaded or newly sunny.
pub table Exposure | is_sunny_before: Bool | is_sunny_after: Bool {
  sunny            | true                  | true
  newly_shaded     | true                  | false
  still_shaded     | false                 | false
  newly_sunny      | false                 | true
}

table exposure_of(is_sunny_before: Bool, is_sunny_after: Bool) -> Exposure {
  true  | true  => :sunny
  true  | false => :newly_shaded
  false | false => :still_shaded
  false | true  => :newly_sunny
}

pub data Counts {
  sunny: Size = 0,
  already_shaded: Size = 0,
  newly_shaded: Size = 0,
  newly_sunny: Size = 0,  // These are among the already shaded.
} where newly_sunny <= already_shaded

pub fn Counts.total(self) -> Int { @sunny + @already_shaded + @newly_shaded }

// The squares that are sunny before the works, and after them.
pub fn Counts.formerly_sunny(self) -> Int { @sunny + @newly_shaded }
pub fn Counts.sunny_after(self) -> Int { @sunny + @newly_sunny }

pub fn count(squares: [Exposure]) -> Counts {
  claim result.sunny + result.already_shaded + result.newly_shaded == squares.size
  claim result.sunny == squares.count(square => square is :sunny)
  claim result.already_shaded == squares.count(square => square is :still_shaded | :newly_sunny)
  claim result.newly_shaded == squares.count(square => square is :newly_shaded)
  claim result.newly_sunny == squares.count(square => square is :newly_sunny)

  var sunny = 0, still_shaded = 0, newly_shaded = 0, newly_sunny = 0
  for square in squares {
    match square {
      :sunny => sunny += 1
      :still_shaded => still_shaded += 1
      :newly_shaded => newly_shaded += 1
      :newly_sunny => newly_sunny += 1
    }
  }

  Counts { sunny, already_shaded: still_shaded + newly_sunny, newly_shaded, newly_sunny }
}

// If the same squares were sunny before, and none is worse off after, then no count is worse.
pub proof fn brighter_squares_count_better(squares: [Exposure], brighter: [Exposure]) {
  require brighter.size == squares.size
  require every i, square in squares {
    brighter[i].is_sunny_before == square.is_sunny_before
      and (if square.is_sunny_after { brighter[i].is_sunny_after })
  }

  claim brighter.count(square => square is :still_shaded | :newly_sunny)
    == squares.count(square => square is :still_shaded | :newly_sunny)
  claim brighter.count(square => square is :sunny) >= squares.count(square => square is :sunny)
  claim brighter.count(square => square is :newly_sunny)
    >= squares.count(square => square is :newly_sunny)
}

// Compares the shade before the works with the shade after them. Each list says which squares are
// in the shade of those things.
pub fn subtract(kept: [Bool], demolished: [Bool], added: [Bool]) -> List<Exposure> {
  require kept.size == demolished.size, kept.size == added.size

  claim result.size == kept.size
  claim every i in 0..kept.size {
    (result[i] is :still_shaded | :newly_sunny) == (kept[i] or demolished[i])
      and (result[i] is :newly_shaded) == (added[i] and not kept[i] and not demolished[i])
      and (result[i] is :newly_sunny) == (demolished[i] and not kept[i] and not added[i])
  }

  List.filled_by(kept.size, i => {
    exposure_of(not (kept[i] or demolished[i]), not (kept[i] or added[i]))
  })
}

// A square's minutes of sun, before the works and after them. Adding to these is most of a study's
// work, and keeping them small makes it quicker.
pub data Sunlight { before: u16 = 0, after: u16 = 0 }

// Adds a stretch of the day, through which the squares were as `now` says.
pub fn add_minutes(edit squares: [Sunlight], now: [Exposure], minutes: u16) {
  require squares.size == now.size

  claim every i in 0..now.size {
    squares[i].before
        == (old squares)[i].before + (if now[i].is_sunny_before { minutes } else { 0 })
      and squares[i].after
        == (old squares)[i].after + (if now[i].is_sunny_after { minutes } else { 0 })
  }

  // These patterns spell out `is_sunny_before` and `is_sunny_after` for speed. Looking those up in
  // the table makes a large study take over twice as long.
  for i, edit square in squares {
    square.before += if now[i] is :sunny | :newly_shaded { minutes } else { 0 }
    square.after += if now[i] is :sunny | :newly_sunny { minutes } else { 0 }
  }
}

// Over a day, a square is sunny if it gets at least the minutes that it needs, not necessarily in a
// row. They needn't be the same minutes before and after.
pub fn Sunlight.exposure(self, needed: Int) -> Exposure {
  claim (result is :sunny) == (@before >= needed and @after >= needed)
  claim (result is :still_shaded | :newly_sunny) == (@before < needed)
  claim (result is :newly_sunny) == (@before < needed <= @after)

  // The extension is never blamed for a square that has as much sun as it had.
  claim if @after >= @before { result is not :newly_shaded }

  exposure_of(@before >= needed, @after >= needed)
}
