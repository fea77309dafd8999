// Works out the result of a test.
import ./fit { Fit }
import ./hull { Hull }
import ./logbook { Pendulum, Reading }
import ./survey { Survey }
import ./units { Length, Load, Position, to_length, to_position }

pub data Outcome {
  km: Length,
  gm: Length,  // as measured, so lessened by the free surfaces
  free_surface_correction: Position,
  tested: Load,
  empty: Load,
}

pub fn work_out(
  hull: Hull,
  survey: Survey,
  test_weights: [Load],
  pendulums: [Pendulum],
  readings: [Reading],
) -> Outcome {
  // A rejected reading never counts toward a result.
  proved require every reading in readings { reading.rejection is none }

  flotation = hull.flotation()
  displacement = F64(flotation.displacement)

  // tan(tilt) = moment / (displacement * GM)
  tilt_per_tonne_metre = fit.common_tilt(Fit(readings).swings(units.tonne_metre), pendulums)
  gm = to_length(1.0 / (displacement * tilt_per_tonne_metre))
  free_surface_correction = to_position(F64(survey.free_surface()) / displacement)
  tested = Load {
    mass: flotation.displacement,
    lcg: flotation.lcg,
    tcg: to_position(F64(gm) * F64(flotation.list).to_radians().tan()),
    vcg: to_position(F64(flotation.km - gm - free_surface_correction)),
  }

  Outcome {
    km: flotation.km,
    gm,
    free_surface_correction,
    tested,
    empty: survey.empty_ship(tested, test_weights),
  }
}

pub fn Outcome.summary(self) -> Text {
  "the empty ship weighs {@empty.mass} t; LCG {@empty.lcg} m, TCG {@empty.tcg} m, VCG {@empty.vcg} m"
}
