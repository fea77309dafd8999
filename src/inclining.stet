// One ship's inclining test, and the order in which its parts may be done.
import server/store
import ./hull { Hull }
import ./survey { Survey }
import ./units { Label }

pub type Inclining {
  pub readonly ship: Label,
  pub readonly hull: Hull = Hull(),
  pub readonly survey: Survey = Survey(),
}

pub Inclining is store.Row

pub fn Inclining.new(ship: Label) -> Inclining { Inclining { ship } }

pub fn Inclining.hull_to_edit(edit self) -> edit Hull { @hull }

pub fn Inclining.survey_to_edit(edit self) -> edit Survey { @survey }
