// Courses that have been drawn but not yet sailed, which are kept between visits.
import json { Json }
import ./banks { RiverNumber }
import ./grid { Cell, berth }
import ./track { Track }
import ./trips { TripNumber }

data SavedCourse { number: RiverNumber, trip: TripNumber, cells: List<Cell> }

// A river has at most one, and the latest is last.
pub type SavedCourses { courses: List<SavedCourse> = [] }
  // No river loses its course until it's forgotten.
  claim every method except [forget] {
    every saved in old @courses { @courses.any(it => it.number == saved.number) }
  }

// Browsers already hold them under this word.
pub SavedCourses is Json { courses as "drafts" }

pub fn SavedCourses.new() -> SavedCourses { SavedCourses {} }

// This is just the berth if nothing has been drawn for that trip.
pub fn SavedCourses.course_for(self, number: RiverNumber, trip: TripNumber) -> Track {
  claim result.start() == berth

  kept = @courses.last_where(it => it.number == number and it.trip == trip) else return Track(berth)
  if Track.through(kept.cells) is some(course) and course.start() == berth { return course }

  // Only a hand can have written such a course.
  Track(berth)
}

pub fn SavedCourses.write(edit self, number: RiverNumber, trip: TripNumber, course: Track) {
  claim if course.start() == berth { @course_for(number, trip) == course }
  claim keeps_other_rivers(old self, self, number)

  @courses.retain(saved => saved.number != number)
  @courses.push(SavedCourse { number, trip, cells: course.cells })
}

pub fn SavedCourses.forget(edit self, number: RiverNumber) {
  claim every trip: TripNumber { @course_for(number, trip) == Track(berth) }
  claim keeps_other_rivers(old self, self, number)

  @courses.retain(saved => saved.number != number)
}

spec fn keeps_other_rivers(before: SavedCourses, after: SavedCourses, number: RiverNumber) -> Bool {
  every other: RiverNumber {
    every trip: TripNumber {
      other == number or after.course_for(other, trip) == before.course_for(other, trip)
    }
  }
}

test "a course is kept for its own trip, until its river is forgotten" {
  var course = Track(berth), courses = SavedCourses()
  course.step_to(Cell { x: 21, y: 75 })
  for number in [1, 2, 3, 4, 5, 6, 7, 8, 1, 9] { courses.write(number, 2, course) }
  courses.forget(3)
  expect [1, 2, 3, 9].map(number => courses.course_for(number, 2).yards) == [5, 5, 0, 5]
  expect courses.course_for(1, 3) == Track(berth)
}
