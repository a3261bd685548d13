import ./banks { RiverNumber, straight_banks }
import ./chart { Sounding, guess_at }
import ./grid { berth }
import ./marks { course_through }
import ./trips { TripNumber }

fn check_by(course: Track, soundings: [Sounding], banks: Banks, trip: TripNumber) -> Check {
  Check(course, Survey.from_soundings(soundings, banks, trip), banks)
}

fn lengths(check: Check, load: Load) -> List<Int> { Verdict.all.map(it => check.yards(it, load)) }

test "a course with no steps has no lengths, though there's a sounding at the berth" {
  check = check_by(Track(berth), [Sounding(berth, 10, 1)], straight_banks(), 1)
  expect lengths(check, :full) == [0, 0, 0] and check.least() is none and not check.has_shoal(:full)
}

// A fresh guess is fair within 10.6 cells. That's under some of her hull from column 28 to 52, and
// under all of it from 32 to 48.
test "one cell makes a step shoal, but it takes them all to make it clear" {
  banks = straight_banks()
  check =
    check_by(course_through([(60, 75)], banks), [Sounding(Cell { x: 40, y: 75 }, 70, 1)], banks, 1)
  expect lengths(check, :heavy) == [0, 115, 85] and lengths(check, :full) == [125, 75, 0]
  expect check.least() == Least { depth: 70, place: Cell { x: 28, y: 75 } }
  expect Load.all.filter(load => check.has_shoal(load)) == [:full]
  expect check.stretches(:heavy).map(it => (it.verdict, it.from, it.to))
    == [(:unsure, 0, 11), (:clear, 11, 28), (:unsure, 28, 40)]
}

test "a doubtful guess doesn't count, however shallow it is" {
  banks = straight_banks()
  check =
    check_by(course_through([(60, 75)], banks), [Sounding(Cell { x: 40, y: 75 }, 10, 1)], banks, 4)
  expect lengths(check, :full) == [0, 200, 0] and check.least() is none
}

test "land under her hull counts as no water, with no sounding near" {
  banks = straight_banks()
  check = check_by(course_through([(20, 43)], banks), [], banks, 1)
  expect lengths(check, :light) == [10, 150, 0]
  expect check.least() == Least { depth: 0, place: Cell { x: 20, y: 44 } }
}

// These keep the course and the soundings near each other, and let both reach the north shore.
type Along = Int where 20 <= it <= 45
type Across = Int where 35 <= it <= 75
type Marks = List<(Along, Across)> where it.size <= 4

// It spells out the 65 of a fair guess and the 21 cells of her hull, so as to share neither with
// the code.
test "the check agrees with a plain reading of the soundings" (
  number: RiverNumber,
  marks: Marks,
  casts: List<(Along, Across, Depth, Bool)>,
  load: Load,
) {
  banks = Banks(number)
  course = course_through(marks.map(((x, y)) => (x, y)), banks)
  soundings = casts.map(((x, y, depth, is_old)) => {
    Sounding(Cell { x, y }, depth, if is_old { 1 } else { 2 })
  })

  var expected: List<Int> = [0, 0, 0], leasts = List<Least>()
  for i, bow in course.cells[1..] {
    var depths = List<Depth>()
    for square in 0..25 {
      cell = Cell { x: bow.x - 2 + square % 5, y: bow.y - 2 + square / 5 }
      if square is 0 | 4 | 20 | 24 { continue }
      if not banks.is_water(cell) {
        depths.push(0)
      } else if guess_at(soundings, cell, 2) is some(guess) and guess.trust >= 65 {
        depths.push(guess.depth)
      }
    }

    kind = if depths.any(it => it < load.draft) { 0 } else if depths.size < 21 { 1 } else { 2 }
    expected[kind] += if bow.squared_distance(course.cells[i]) == 1 { 5 } else { 7 }
    for depth in depths { leasts.push(Least { depth, place: bow }) }
  }

  check = check_by(course, soundings, banks, 2)
  expect lengths(check, load) == expected and expected.sum() == course.yards
  expect check.least() == leasts.sorted_by(it => it.depth).first()
  expect check.has_shoal(load) == (expected[0] > 0)
  expect check.stretches(load).flat_map(it => List.filled(it.to - it.from, it.verdict))
    == check.steps.map(step => step.verdict(load))
}
