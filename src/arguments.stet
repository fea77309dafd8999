// Reads one word of a request as a name or a measurement.
import ./refusal { Refusal }
import ./units {
  Degrees, Density, Heel, Label, Length, Load, Mark, Mass, Millimetres, Name, Metres, Position,
  Tolerance, TonneMetres, Tonnes, TonnesPerCubicMetre, Torque,
}

pub fn label(words: [Str]) -> Label {
  Label.of(words.join(" "))
    else fail Refusal(:usage, "a ship's name or a remark is 1 to 120 bytes of printable text")
}

pub fn name(word: Str) -> Name {
  Name.of(word.lower_ascii()) else fail Refusal(
    :usage,
    "a name is 1 to 40 ASCII letters, digits, dots, dashes or underscores",
  )
}

pub fn load(tonnes: Str, lcg: Str, tcg: Str, vcg: Str) -> Load {
  Load { mass: mass(tonnes), lcg: position(lcg), tcg: position(tcg), vcg: position(vcg) }
}

pub fn mass(word: Str) -> Mass {
  Mass.of(decimal<Tonnes>(word)) else fail out_of_range(word, "0.001 to 1000000 t")
}

pub fn length(word: Str) -> Length {
  Length.of(decimal<Metres>(word)) else fail out_of_range(word, "0.001 to 1000 m")
}

pub fn position(word: Str) -> Position {
  Position.of(decimal<Metres>(word)) else fail out_of_range(word, "-1000 to 1000 m")
}

pub fn torque(word: Str) -> Torque {
  Torque.of(decimal<TonneMetres>(word)) else fail out_of_range(word, "0 to 1000000 t.m")
}

pub fn density(word: Str) -> Density {
  Density.of(decimal<TonnesPerCubicMetre>(word)) else fail out_of_range(word, "0.9 to 1.3 t/m3")
}

pub fn heel(word: Str) -> Heel {
  Heel.of(decimal<Degrees>(word)) else fail out_of_range(word, "-10 to 10 degrees")
}

pub fn mark(word: Str) -> Mark {
  Mark.of(decimal<Millimetres>(word)) else fail out_of_range(word, "-10000 to 10000 mm")
}

pub fn tolerance(word: Str) -> Tolerance {
  Tolerance.of(decimal<Millimetres>(word)) else fail out_of_range(word, "0.1 to 100 mm")
}

pub fn step(word: Str) -> Int {
  word.parse_digits(10) else fail Refusal(:usage, "{word} isn't the number of a step")
}

fn decimal<D: Decimal>(word: Str) -> D {
  D.read(word) else fail Refusal(
    :usage,
    "{word} isn't a number with at most {D.places.with_noun("decimal", "decimals")}",
  )
}

fn out_of_range(word: Str, range: Str) -> Refusal { Refusal(:usage, "{word} is outside {range}") }
