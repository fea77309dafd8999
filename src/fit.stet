// Fits a straight line to each pendulum's marks against the shifted moment.
//
// No line is forced through the first reading, which is as likely to be wrong as any other.
import ./logbook { Pendulum, Reading }
import ./units { Tolerance }

// The slope is in millimetres for each unit of moment.
data Line { mark_at_origin: F64, slope: F64 }

// Moments are measured from one of the readings, so that two large ones that differ only slightly
// are still different as floats.
pub type Fit { origin: Int, lines: List<Line> }

// Every pendulum hung within the tolerance of its line. This does its own sums, as the next rule
// does, so that a slip in the code below can't change the rule too.
pub spec fn Fit.runs_through(self, reading: Reading, tolerance: Tolerance) -> Bool {
  every i in 0..@lines.size {
    shifted = F64(reading.moment - @origin)
    reading.marks.get(i) is some(mark)
      and (F64(mark) - @lines[i].mark_at_origin - @lines[i].slope * shifted).abs() <= F64(tolerance)
  }
}

// At this moment, each line is within the tolerance of the swing that this tilt gives its pendulum.
pub spec fn Fit.shows_tilt(
  self,
  tangent: F64,
  moment: Int,
  pendulums: [Pendulum],
  tolerance: Tolerance,
) -> Bool {
  @lines.size >= pendulums.size and every i in 0..pendulums.size {
    (@lines[i].slope * F64(moment) - tangent * F64(pendulums[i].length.units)).abs()
      <= F64(tolerance)
  }
}

// Fits by least squares. If every reading has the same moment, the lines are level.
pub fn Fit.new(readings: [Reading]) -> Fit {
  require not readings.is_empty()

  origin = readings[0].moment
  moments = readings.map(reading => F64(reading.moment - origin))
  lines = List.filled_by(readings[0].marks.size, pendulum => {
    least_squares(moments, readings.map(reading => F64(reading.marks[pendulum])))
  })

  Fit { origin, lines }
}

pub fn Fit.through(first: Reading, second: Reading) -> Fit {
  require first.moment != second.moment

  lines = List.filled_by(first.marks.size, pendulum => Line {
    mark_at_origin: F64(first.marks[pendulum]),
    slope: F64(second.marks[pendulum] - first.marks[pendulum]) / F64(second.moment - first.moment),
  })

  Fit { origin: first.moment, lines }
}

fn least_squares(moments: [F64], marks: [F64]) -> Line {
  mean_moment = moments.sum() / F64(moments.size)
  mean_mark = marks.sum() / F64(marks.size)
  var spread = 0.0, covariance = 0.0
  for i, moment in moments {
    spread += (moment - mean_moment).powi(2)
    covariance += (moment - mean_moment) * (marks[i] - mean_mark)
  }

  slope = if spread > 0.0 { covariance / spread } else { 0.0 }
  Line { mark_at_origin: mean_mark - slope * mean_moment, slope }
}

// Returns how many millimetres to starboard of its line one pendulum hung.
pub fn Fit.deviation(self, reading: Reading, pendulum: Size) -> F64 {
  line = @lines[pendulum]
  F64(reading.marks[pendulum]) - line.mark_at_origin - line.slope * F64(reading.moment - @origin)
}

pub fn Fit.largest_deviation(self, reading: Reading) -> F64 {
  var largest = 0.0
  for pendulum in 0..@lines.size { largest = max(largest, @deviation(reading, pendulum).abs()) }

  largest
}

pub fn Fit.passes_by(self, reading: Reading, tolerance: Tolerance) -> Bool {
  claim if result { @runs_through(reading, tolerance) }

  every pendulum in 0..@lines.size { @deviation(reading, pendulum).abs() <= F64(tolerance) }
}

// Returns how many millimetres each pendulum swings when this moment is shifted.
pub fn Fit.swings(self, moment: Int) -> List<F64> { @lines.map(line => line.slope * F64(moment)) }

// Returns how many degrees to starboard of her starting attitude a reading shows her.
pub fn Fit.tilt(self, reading: Reading, pendulums: [Pendulum]) -> F64 {
  on_line = @swings(reading.moment)
  swings =
    List.filled_by(on_line.size, pendulum => on_line[pendulum] + @deviation(reading, pendulum))
  common_tilt(swings, pendulums).atan().to_degrees()
}

pub fn is_straight(readings: [Reading], tolerance: Tolerance) -> Bool {
  claim if result {
    every reading in readings { Fit(readings).runs_through(reading, tolerance) }
  }

  if readings.is_empty() { return true }
  fit = Fit(readings)
  readings.all(reading => fit.passes_by(reading, tolerance))
}

// Returns the tangent of the tilt that best explains a swing of each pendulum. A longer pendulum
// counts for more, since a millimetre's error matters less to it.
pub fn common_tilt(swings: [F64], pendulums: [Pendulum]) -> F64 {
  var weighted = 0.0
  for i, pendulum in pendulums { weighted += swings[i] * pendulum.millimetres() }

  weighted / pendulums.sum(pendulum => pendulum.millimetres().powi(2))
}

// Returns whether one tilt of the ship explains every pendulum's swing.
pub fn swing_together(swings: [F64], pendulums: [Pendulum], tolerance: Tolerance) -> Bool {
  tilt = common_tilt(swings, pendulums)
  every i in 0..pendulums.size {
    (swings[i] - tilt * pendulums[i].millimetres()).abs() <= F64(tolerance)
  }
}
