// The barge with drawn weights and tolerances, for tests with parameters.
import ../inclining { Inclining }
import ../units { Metres }
import ./barge { lines_but_weights }
import ./dialogue { after }

// ## Weights that are much alike

// The masses on one side of the deck, in kilograms. They differ by up to a fifth.
pub type Kilograms = Int where 5_904 <= it <= 7_380
pub type Stack = List<Kilograms> where 2 <= it.size <= 4

// With the widest tolerance, it takes two weights to tilt her far enough.
pub type ToleranceMm = Int where 2 <= it <= 10

// With a wider tolerance, one weight may not tilt her far enough on the calmest day.
pub type NarrowToleranceMm = Int where 2 <= it <= 5

// How much more than five times the tolerance a reading is spoiled by, in millimetres.
pub type Excess = Int where 0 <= it <= 70

pub fn weight_lines(port: [Kilograms], starboard: [Kilograms]) -> List<Text> {
  var lines = List<Text>()
  for i, mass in port {
    lines.push("WEIGHT p{i} {units.Tonnes.units(mass)} 30 -5 4.5")
  }

  for i, mass in starboard {
    lines.push("WEIGHT s{i} {units.Tonnes.units(mass)} 30 5 4.5")
  }

  lines
}

pub fn begun_with(port: [Kilograms], starboard: [Kilograms], tolerance: ToleranceMm) -> Inclining {
  after(lines_but_weights() + weight_lines(port, starboard) + ["TOLERANCE {tolerance}", "BEGIN"])
}

// ## Weights that are nothing alike

// One weight on each side tilts her enough by itself. The others may be anything, in any order.
pub type MainKilograms = Int where 1_900 <= it <= 40_000
pub type AnyKilograms = Int where 1 <= it <= 40_000
pub type AnyMillimetres = Int where -6_000 <= it <= 6_000
pub type Others = List<(AnyKilograms, AnyMillimetres)> where it.size <= 4
pub data Assortment { port: MainKilograms, starboard: MainKilograms, others: Others, turn: u8 }

pub fn Assortment.begun(self) -> Inclining {
  weights = [(Int(@port), -5_000), (Int(@starboard), 5_000)]
    + @others.map(((mass, place)) => (Int(mass), Int(place)))
  var lines = lines_but_weights()
  for i in 0..weights.size {
    (mass, place) = weights[(i + Int(@turn)) % weights.size]
    lines.push("WEIGHT w{i} {units.Tonnes.units(mass)} 30 {Metres.units(place)} 4.5")
  }

  after(lines + ["BEGIN"])
}

// The shortest swing that counts as a tilt is 20 mm, and the marks are to a tenth of one.
pub fn expect_true_result(edit inclining: Inclining) {
  expect (F64(inclining.finish(shown: none).gm) - 2.5).abs() <= 0.01
}
