// Works out the result of a test.
import ./fit { Fit }
import ./hull { Hull, Particulars }
import ./logbook { Pendulum, Reading }
import ./refusal { Refusal }
import ./survey { Survey }
import ./units { Length, Load, Position, to_length, to_position }

pub data Outcome {
  km: Length,
  gm: Length,  // as measured, so lessened by the free surfaces
  free_surface_correction: Position,
  tested: Load,
  empty: Load,
}

pub fn work_out(
  hull: Hull,
  survey: Survey,
  test_weights: [Load],
  pendulums: [Pendulum],
  readings: [Reading],
) -> Outcome {
  // A rejected reading never counts toward a result.
  proved require every reading in readings { reading.rejection is none }

  flotation = hull.flotation()
  displacement = F64(flotation.displacement)

  // tan(tilt) = moment / (displacement * GM)
  tilt_per_tonne_metre = fit.common_tilt(Fit(readings).swings(units.tonne_metre), pendulums)
  gm = to_length(1.0 / (displacement * tilt_per_tonne_metre))
  free_surface_correction = to_position(F64(survey.free_surface()) / displacement)
  vcg = flotation.km - gm - free_surface_correction
  tested = Load {
    mass: flotation.displacement,
    lcg: flotation.lcg,
    tcg: to_position(F64(gm) * F64(flotation.list).to_radians().tan()),
    vcg: Position.of(vcg) else fail outside_hull(["the tested ship's VCG is {vcg} m"]),
  }

  empty = survey.empty_ship(tested, test_weights)
  given = hull.entered_particulars()
  figures = figures_outside("empty", empty, given) + figures_outside("tested", tested, given)
  if not figures.is_empty() { fail outside_hull(figures) }

  Outcome { km: flotation.km, gm, free_surface_correction, tested, empty }
}

// A center that's right on a limit is inside. The hull's depth isn't known, so there's no top.
fn figures_outside(which: Str, ship: Load, hull: Particulars) -> List<Text> {
  var figures = List<Text>()
  if not (0 <= ship.lcg <= hull.length) { figures.push("the {which} ship's LCG is {ship.lcg} m") }
  if 2 * ship.tcg.units.abs() > hull.breadth.units {
    figures.push("the {which} ship's TCG is {ship.tcg} m")
  }

  if ship.vcg < 0 { figures.push("the {which} ship's VCG is {ship.vcg} m") }
  figures
}

fn outside_hull(figures: [Text]) -> Refusal {
  Refusal(:implausible, "the center of gravity is outside the hull: {figures.join(", and ")}")
}

// A PREVIEW shows every one of these figures, so a change to any of them counts.
pub fn Outcome.has_changed_since(self, shown: Outcome?) -> Bool {
  shown is some(seen) and seen != self
}

pub fn Outcome.summary(self) -> Text {
  "the empty ship weighs {@empty.mass} t; LCG {@empty.lcg} m, TCG {@empty.tcg} m, VCG {@empty.vcg} m"
}
