// How much more work may go into trying other orders. It's counted in the heat model's slices of
// time, and not by a clock, so that a job gets the same plan on any machine.
pub type Budget { left: Int? }

pub fn Budget.new(slices: Int) -> Budget { Budget { left: slices } }

pub fn Budget.unlimited() -> Budget { Budget { left: none } }

pub fn Budget.spend(edit self, slices: Int) { @left = @left.map(left => left - slices) }

pub fn Budget.is_spent(self) -> Bool { @left is some(left) and left <= 0 }
