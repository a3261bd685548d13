// Courses that have been drawn but not yet sailed, which are kept between visits.
import json { Json }
import ./banks { RiverNumber }
import ./grid { Cell, berth }
import ./track { Track }
import ./trips { TripNumber }

data Draft { number: RiverNumber, trip: TripNumber, cells: List<Cell> }

// A river has at most one, and the latest is last.
pub type Drafts { drafts: List<Draft> = [] }
  // No river loses its draft until it's forgotten.
  claim every method except [forget] {
    every draft in old @drafts { @drafts.any(it => it.number == draft.number) }
  }

pub Drafts is Json

pub fn Drafts.new() -> Drafts { Drafts {} }

// This is just the berth if nothing has been drawn for that trip.
pub fn Drafts.course_for(self, number: RiverNumber, trip: TripNumber) -> Track {
  claim result.start() == berth

  draft = @drafts.last_where(it => it.number == number and it.trip == trip) else return Track(berth)
  if Track.through(draft.cells) is some(course) and course.start() == berth { return course }

  // Only a hand can have written such a draft.
  Track(berth)
}

pub fn Drafts.write(edit self, number: RiverNumber, trip: TripNumber, course: Track) {
  claim if course.start() == berth { @course_for(number, trip) == course }
  claim keeps_other_rivers(old self, self, number)

  @drafts.retain(draft => draft.number != number)
  @drafts.push(Draft { number, trip, cells: course.cells })
}

pub fn Drafts.forget(edit self, number: RiverNumber) {
  claim every trip: TripNumber { @course_for(number, trip) == Track(berth) }
  claim keeps_other_rivers(old self, self, number)

  @drafts.retain(draft => draft.number != number)
}

spec fn keeps_other_rivers(before: Drafts, after: Drafts, number: RiverNumber) -> Bool {
  every other: RiverNumber {
    every trip: TripNumber {
      other == number or after.course_for(other, trip) == before.course_for(other, trip)
    }
  }
}

test "a course is kept for its own trip, until its river is forgotten" {
  var course = Track(berth), drafts = Drafts()
  course.step_to(Cell { x: 21, y: 75 })
  for number in [1, 2, 3, 4, 5, 6, 7, 8, 1, 9] { drafts.write(number, 2, course) }
  drafts.forget(3)
  expect [1, 2, 3, 9].map(number => drafts.course_for(number, 2).yards) == [5, 5, 0, 5]
  expect drafts.course_for(1, 3) == Track(berth)
}
