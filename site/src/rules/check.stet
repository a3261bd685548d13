// What the chart says of a course. This module never sees a river.
import ./banks { Banks }
import ./chart { fair_trust }
import ./grid { Cell, Depth }
import ./steamer { Load, cells_under_hull, is_under_hull }
import ./survey { Survey }
import ./track { Track, step_yards, yards_along }

pub table Verdict | label: Str {
  shoal           | "Shoal"
  unsure          | "Unsure"
  clear           | "Clear"
}

type StepYards = Int where 5 <= it <= 7

// What's under her hull where one step of the course ends. `least` is none if no cell counts.
pub data Step { end: Cell, yards: StepYards, least: Depth?, is_all_counted: Bool }

pub fn Step.verdict(self, load: Load) -> Verdict {
  if @least is some(depth) and depth < load.draft { return :shoal }
  if @is_all_counted { :clear } else { :unsure }
}

// Only good and fair guesses count, and land counts as no water at all. This spells out 65, and is
// kept apart from counted_depth, so that a slip there or in `fair_trust` fails the proof.
spec fn counted(chart: Survey, banks: Banks, cell: Cell) -> Depth? {
  if not banks.is_water(cell) { return 0 }
  guess = try chart.at(cell)
  if guess.trust >= 65 { guess.depth } else { none }
}

fn counted_depth(chart: Survey, banks: Banks, cell: Cell) -> Depth? {
  claim result == counted(chart, banks, cell)

  if not banks.is_water(cell) { return 0 }
  guess = try chart.at(cell)
  if guess.trust >= fair_trust { guess.depth } else { none }
}

spec fn Step.is_by_chart(self, chart: Survey, banks: Banks) -> Bool {
  @is_all_counted == (every cell: Cell {
    if is_under_hull(cell, @end) { counted(chart, banks, cell) is not none }
  })
    and (every cell: Cell {
      if is_under_hull(cell, @end) and counted(chart, banks, cell) is some(depth) {
        @least is some(least) and least <= depth
      }
    })
    and (@least is none or any cell: Cell {
      is_under_hull(cell, @end) and counted(chart, banks, cell) == @least
    })
}

fn judge(from: Cell, end: Cell, chart: Survey, banks: Banks) -> Step {
  claim result.end == end and result.yards == step_yards(from, end)
  claim result.is_by_chart(chart, banks)

  depths = cells_under_hull(end).map(cell => counted_depth(chart, banks, cell))
  Step {
    end,
    yards: step_yards(from, end),
    least: depths.filter_map(depth => depth).min(),
    is_all_counted: depths.all(depth => depth is not none),
  }
}

pub type Check { pub readonly steps: List<Step> }

pub fn Check.new(course: Track, chart: Survey, banks: Banks) -> Check {
  claim result.is_of(course, chart, banks)

  var steps = List<Step>()
  for i in 1..course.cells.size {
    invariant steps.sum(step => step.yards) == yards_along(course.cells[..i])

    steps.push(judge(course.cells[i - 1], course.cells[i], chart, banks))
  }

  Check { steps }
}

// It has each step of this course in order, and each is judged by this chart.
pub spec fn Check.is_of(self, course: Track, chart: Survey, banks: Banks) -> Bool {
  @steps.size == course.last_step()
    and @steps.sum(step => step.yards) == course.yards
    and every i, step in @steps {
      step.end == course.cells[i + 1]
        and step.yards == step_yards(course.cells[i], step.end)
        and step.is_by_chart(chart, banks)
    }
}

pub fn Check.yards(self, verdict: Verdict, load: Load) -> Int {
  @steps.sum(step => if step.verdict(load) == verdict { step.yards } else { 0 })
}

pub proof fn lengths_add_up(check: Check, load: Load) {
  claim check.yards(:shoal, load) + check.yards(:unsure, load) + check.yards(:clear, load)
    == check.steps.sum(step => step.yards)
}

pub fn Check.has_shoal(self, load: Load) -> Bool {
  claim result == (@least() is some(least) and least.depth < load.draft)

  @steps.any(step => step.verdict(load) == :shoal)
}

// A run of steps with one verdict. It lies between the course's cells `from` and `to`.
pub data Stretch { verdict: Verdict, from: Int, to: Int }

pub fn Check.stretches(self, load: Load) -> List<Stretch> {
  var stretches = List<Stretch>(), from = 0
  for i, step in @steps {
    verdict = step.verdict(load)
    if @steps.get(i + 1)?.verdict(load) == verdict { continue }
    stretches.push(Stretch { verdict, from, to: i + 1 })
    from = i + 1
  }

  stretches
}

// The least counted depth of a course, and the end of the first step that has it.
pub data Least { depth: Depth, place: Cell }

pub fn Check.least(self) -> Least? {
  claim (result is none) == every step in @steps { step.least is none }
  claim if result is some(found) {
    any first, step in @steps {
      step.end == found.place and step.least == found.depth and every i, other in @steps {
        if other.least is some(depth) {
          depth > found.depth or (depth == found.depth and i >= first)
        }
      }
    }
  }

  var found: Least? = none
  for step in @steps {
    depth = step.least else continue
    if found is some(earlier) and earlier.depth <= depth { continue }
    found = Least { depth, place: step.end }
  }

  found
}

// The harms are a step that's called clear on poor evidence, and a known shoal that isn't named.
// The 65 is spelled out again, so that what's called clear doesn't rest on `counted` either.
pub proof fn verdicts_follow_the_chart(step: Step, load: Load, chart: Survey, banks: Banks) {
  require step.is_by_chart(chart, banks)
  claim (step.verdict(load) == :clear) == every cell: Cell {
    if is_under_hull(cell, step.end) {
      banks.is_water(cell)
        and chart.at(cell) is some(guess)
        and guess.trust >= 65
        and guess.depth >= load.draft
    }
  }

  claim (step.verdict(load) == :shoal) == any cell: Cell {
    is_under_hull(cell, step.end)
      and counted(chart, banks, cell) is some(depth)
      and depth < load.draft
  }
}
