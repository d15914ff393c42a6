// Fits all batches but one, for each in turn.
//
// Going over the samples again for each batch would take quadratic time. But a line through one
// temperature's samples holds all that a fit needs of them, and lines can be joined.

import ./arrhenius { Sample }
import ./line { Line, Point }
import ./search
import ./trial { Celsius }

// Staleness against days in storage, at each listed temperature.
type Summary { lines: Map<Celsius, Line> = Map() }

fn summarize(samples: [Sample]) -> Summary {
  var summary = Summary {}
  for temperature, stored in samples.group_by(sample => sample.temperature) {
    summary.lines[temperature] = Line.fit(stored.map(s => Point { x: s.day, y: s.staleness }))
  }

  summary
}

fn Summary.plus(self, other: Summary) -> Summary {
  var lines = copy @lines
  for temperature, added in other.lines {
    lines[temperature] = if @lines.get(temperature) is some(had) {
      Line.join([had, added])
    } else {
      added
    }
  }

  Summary { lines }
}

fn Summary.squares_at(self, energy: F64, room: Celsius) -> F64 {
  in_room_days = @lines.map((temperature, stored) => {
    stored.stretched(arrhenius.acceleration(energy, temperature, room))
  })

  Line.join(in_room_days).squares
}

fn Summary.least_squares(self, room: Celsius) -> F64 {
  @squares_at(search.lowest(0.0, arrhenius.max_energy, tried => @squares_at(tried, room)), room)
}

// Returns, for each batch, the sum of squares that one Arrhenius fit leaves in all of the others.
pub fn squares_without_each(batches: [List<Sample>], room: Celsius) -> List<F64> {
  require batches.size > 1
  claim result.size == batches.size

  summaries = batches.map(samples => summarize(samples))
  var before = List.filled(batches.size, Summary {}), after = List.filled(batches.size, Summary {})
  for at in 1..batches.size { before[at] = before[at - 1].plus(summaries[at - 1]) }
  for at in reverse 1..batches.size { after[at - 1] = after[at].plus(summaries[at]) }
  List.filled_by(batches.size, at => before[at].plus(after[at]).least_squares(room))
}
