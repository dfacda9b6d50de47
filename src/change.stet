// A change takes a site from one register to the next. Each command that writes makes one, even if
// it only mends the tree.
import ./register { Register }

// `is_resumed` means that an earlier run began this change, and may have done any part of it.
pub data Change { was: Register, now: Register, is_resumed: Bool = false }

pub fn Change.withdraws(self, id: Size) -> Bool {
  @now.datasets[id].notice is not none and @was.datasets.get(id)?.notice is none
}

// Where the dataset was when the change began.
pub fn Change.first_location(self, id: Size) -> Str {
  if id < @was.datasets.size { @was.datasets[id].location } else { @now.datasets[id].location }
}

// Whether a file that this change swaps out of `path` may be an edition of a dataset.
pub fn Change.may_serve(self, path: Str) -> Bool {
  @was.serves(path) or (@is_resumed and @now.serves(path))
}

// Which run swapped a file out of the tree. An earlier run's change isn't known, so there's only
// the latest register to go by.
pub type SwappedBy = this_run(read Change) | earlier_run(read Register)

pub fn SwappedBy.register(self) -> read Register {
  match self {
    :this_run(change) => change.now
    :earlier_run(register) => register
  }
}
