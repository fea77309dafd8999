// The hull's flotation table, and what it says of the ship as she floats on the day of the test.
import server/store
import ./refusal { Refusal }
import ./units { Density, Heel, Length, Mass, Position, to_length, to_mass, to_position, Torque }

const max_rows = 2_000

pub data Particulars {
  length: Length,  // between perpendiculars
  breadth: Length,
  density: Density,  // of the water that the table was made for
}

// One line of the flotation table, which is for a level keel.
pub data Row {
  draft: Length,
  displacement: Mass,
  km: Length,     // the height of the transverse metacenter above the keel
  lcb: Position,  // the center of buoyancy
  lcf: Position,  // the center of the waterplane, about which the ship trims
  mct: Torque,    // the moment that changes the trim by one centimetre
}

// What's measured with the test weights aboard, in their starting places.
pub data Waterline { aft: Length, forward: Length, density: Density, list: Heel }

pub data Flotation { draft: Length, displacement: Mass, km: Length, lcg: Position, list: Heel }

pub type Hull {
  pub readonly particulars: Particulars? = none,
  pub readonly rows: List<Row> = [],  // by rising draft
  pub readonly waterline: Waterline? = none,
}

pub Hull is store.Row

pub fn Hull.new() -> Hull { Hull {} }

pub fn Hull.set_particulars(edit self, particulars: Particulars) { @particulars = particulars }

pub fn Hull.entered_particulars(self) -> Particulars {
  @particulars else fail Refusal(:early, "enter the HULL first")
}

pub fn Hull.breadth(self) -> Length { @entered_particulars().breadth }

pub fn Hull.add_row(edit self, row: Row) {
  if @rows.size >= max_rows { fail Refusal(:full, "a table may have {max_rows} rows") }
  for other in @rows {
    if other.draft == row.draft {
      fail Refusal(:exists, "there's a row for {row.draft} m; DROP ROW it first")
    }

    if other.displacement == row.displacement
        or (other.draft < row.draft) != (other.displacement < row.displacement) {
      fail Refusal(
        :implausible,
        "displacement has to rise with draft, and it's {other.displacement} t at {other.draft} m",
      )
    }
  }

  @rows.insert(@rows.partition_point(other => other.draft < row.draft), row)
}

pub fn Hull.drop_row(edit self, draft: Length) {
  at = @rows.find_where(row => row.draft == draft)
    else fail Refusal(:missing, "there's no row for {draft} m")
  _ = @rows.remove(at)
}

pub fn Hull.set_waterline(edit self, waterline: Waterline) -> Flotation {
  flotation = @flotation_at(waterline)
  @waterline = waterline
  flotation
}

pub fn Hull.flotation(self) -> Flotation {
  @flotation_at(@waterline else fail Refusal(:early, "enter the drafts with AFLOAT first"))
}

fn Hull.flotation_at(self, waterline: Waterline) -> Flotation {
  particulars = @entered_particulars()
  trim = F64(waterline.aft - waterline.forward)

  // A trimmed ship displaces as much as a level one with the same draft at the center of flotation.
  mean = to_length(F64(waterline.aft + waterline.forward) / 2.0)
  lcf = @look_up(mean, row => F64(row.lcf))
  draft = to_length(F64(waterline.aft) - trim * lcf / F64(particulars.length))

  // The density scales the displacement and the MCT alike, so it drops out of the LCG.
  tabled = @look_up(draft, row => F64(row.displacement))
  trimming_moment = 100.0 * trim * @look_up(draft, row => F64(row.mct))
  Flotation {
    draft,
    displacement: to_mass(tabled * F64(waterline.density) / F64(particulars.density)),
    km: to_length(@look_up(draft, row => F64(row.km))),
    lcg: to_position(@look_up(draft, row => F64(row.lcb)) - trimming_moment / tabled),
    list: waterline.list,
  }
}

// Interpolates between two rows, and never goes beyond the table's ends.
fn Hull.look_up(self, draft: Length, column: fn(Row) -> F64) -> F64 {
  for i in 1..@rows.size {
    (below, above) = (@rows[i - 1], @rows[i])
    if below.draft <= draft <= above.draft {
      share = F64(draft - below.draft) / F64(above.draft - below.draft)
      return column(below) + share * (column(above) - column(below))
    }
  }

  fail Refusal(:early, "the table needs a ROW on each side of {draft} m")
}
