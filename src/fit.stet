// Fits a straight line to each pendulum's marks against the shifted moment.
//
// No line is forced through the first reading, which is as likely to be wrong as any other.
import ./logbook { Pendulum, Reading }
import ./units { Tolerance }

// The slope is in millimetres for each unit of moment.
data Line { mark_at_origin: F64, slope: F64 }

// Moments are measured from one of the readings, so that two large ones that differ only slightly
// are still different as floats.
pub type Fit { origin: Int, lines: List<Line> }

// Fits by least squares. If every reading has the same moment, the lines are level.
pub fn Fit.new(readings: [Reading]) -> Fit {
  require not readings.is_empty()

  origin = readings[0].moment
  moments = readings.map(reading => F64(reading.moment - origin))
  lines = List.filled_by(readings[0].marks.size, pendulum => {
    least_squares(moments, readings.map(reading => F64(reading.marks[pendulum])))
  })

  Fit { origin, lines }
}

pub fn Fit.through(first: Reading, second: Reading) -> Fit {
  require first.moment != second.moment

  lines = List.filled_by(first.marks.size, pendulum => Line {
    mark_at_origin: F64(first.marks[pendulum]),
    slope: F64(second.marks[pendulum] - first.marks[pendulum]) / F64(second.moment - first.moment),
  })

  Fit { origin: first.moment, lines }
}

fn least_squares(moments: [F64], marks: [F64]) -> Line {
  mean_moment = moments.sum() / F64(moments.size)
  mean_mark = marks.sum() / F64(marks.size)
  var spread = 0.0, covariance = 0.0
  for i, moment in moments {
    spread += (moment - mean_moment).powi(2)
    covariance += (moment - mean_moment) * (marks[i] - mean_mark)
  }

  slope = if spread > 0.0 { covariance / spread } else { 0.0 }
  Line { mark_at_origin: mean_mark - slope * mean_moment, slope }
}

// Returns how many millimetres to starboard of its line one pendulum hung.
pub fn Fit.deviation(self, reading: Reading, pendulum: Size) -> F64 {
  line = @lines[pendulum]
  F64(reading.marks[pendulum]) - line.mark_at_origin - line.slope * F64(reading.moment - @origin)
}

pub fn Fit.largest_deviation(self, reading: Reading) -> F64 {
  var largest = 0.0
  for pendulum in 0..@lines.size { largest = max(largest, @deviation(reading, pendulum).abs()) }

  largest
}

pub fn Fit.passes_by(self, reading: Reading, tolerance: Tolerance) -> Bool {
  @largest_deviation(reading) <= F64(tolerance)
}

// Returns how many millimetres each pendulum swings when this moment is shifted.
pub fn Fit.swings(self, moment: Int) -> List<F64> { @lines.map(line => line.slope * F64(moment)) }

// Returns how many degrees to starboard of her starting attitude a reading shows her.
pub fn Fit.tilt(self, reading: Reading, pendulums: [Pendulum]) -> F64 {
  on_line = @swings(reading.moment)
  swings =
    List.filled_by(on_line.size, pendulum => on_line[pendulum] + @deviation(reading, pendulum))
  common_tilt(swings, pendulums).atan().to_degrees()
}

pub fn is_straight(readings: [Reading], tolerance: Tolerance) -> Bool {
  if readings.is_empty() { return true }
  fit = Fit(readings)
  readings.all(reading => fit.passes_by(reading, tolerance))
}

// Returns the tangent of the tilt that best explains a swing of each pendulum. A longer pendulum
// counts for more, since a millimetre's error matters less to it.
pub fn common_tilt(swings: [F64], pendulums: [Pendulum]) -> F64 {
  var weighted = 0.0
  for i, pendulum in pendulums { weighted += swings[i] * pendulum.millimetres() }

  weighted / pendulums.sum(pendulum => pendulum.millimetres().powi(2))
}

// Returns whether one tilt of the ship explains every pendulum's swing.
pub fn swing_together(swings: [F64], pendulums: [Pendulum], tolerance: Tolerance) -> Bool {
  tilt = common_tilt(swings, pendulums)
  every i in 0..pendulums.size {
    (swings[i] - tilt * pendulums[i].millimetres()).abs() <= F64(tolerance)
  }
}
