// The pendulums.
import server/store
import ./refusal { Refusal }
import ./units { Length, Name }

const max_pendulums = 8

pub data Pendulum { name: Name, length: Length }

pub type Logbook { pub readonly pendulums: List<Pendulum> = [] }

pub Logbook is store.Row

pub fn Logbook.new() -> Logbook { Logbook {} }

pub fn Logbook.has_pendulum(self, name: Name) -> Bool {
  @pendulums.any(pendulum => pendulum.name == name)
}

// Adds a pendulum, or corrects the length of the one that has this name.
pub fn Logbook.hang(edit self, pendulum: Pendulum) {
  if @pendulums.find_where(other => other.name == pendulum.name) is some(index) {
    @pendulums[index] = pendulum
    return
  }

  if @pendulums.size >= max_pendulums {
    fail Refusal(:full, "a test may have {max_pendulums} pendulums")
  }

  @pendulums.push(pendulum)
}

pub fn Logbook.take_down(edit self, name: Name) {
  index = @pendulums.find_where(pendulum => pendulum.name == name)
    else fail Refusal(:missing, "there's no pendulum called {name}")
  _ = @pendulums.remove(index)
}
