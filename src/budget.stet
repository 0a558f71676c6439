// Counts work, so that a search ends whatever it's given. Even one unification has to pay, since a
// generic component can double a type's size each time it's used.

pub data OutOfSteps {}

pub type Steps = Int where it >= 0

pub unique type Budget { pub readonly steps_left: Steps }

pub fn Budget.new(steps: Steps) -> Budget { Budget { steps_left: steps } }

pub fn Budget.spend(edit self, steps: Steps = 1) fails OutOfSteps {
  if steps > @steps_left { fail OutOfSteps {} }
  @steps_left -= steps
}

// Moves at most `steps` into a budget of their own.
pub fn Budget.lend(edit self, steps: Steps) -> Budget {
  share = Budget.new(min(steps, @steps_left))
  @steps_left -= share.steps_left
  share
}

pub fn Budget.take_back(edit self, take share: Budget) { @steps_left += share.steps_left }

// Runs work that has no limit.
pub fn unlimited<T: Owned>(work: fn(edit Budget) -> T fails OutOfSteps) -> T {
  var budget = Budget.new(Int.max_value())
  work(edit budget) catch _ { panic("no run lasts for 2^63 steps") }
}
