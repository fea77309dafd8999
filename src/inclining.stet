// One ship's inclining test, and the order in which its parts may be done.
import server/store
import ./units { Label }

pub type Inclining { pub readonly ship: Label }

pub Inclining is store.Row

pub fn Inclining.new(ship: Label) -> Inclining { Inclining { ship } }
