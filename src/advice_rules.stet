// The terms that `review` uses to say what its advice may be.
part of advice

pub spec fn Scope.allows(self, repair: Repair) -> Bool {
  match self {
    :nothing => repair.is_empty()
    :reversals => repair.is_empty() or repair == Repair { flip: :reverse_line }
    :repairs => true
  }
}

// Whether each block to flip is in a run that gains two by itself.
pub spec fn Plan.helps_each_run(
  self,
  street: Street,
  houses: [House],
  as_drawn: [Finding],
) -> Bool {
  opaque
  every at, repair in @repairs {
    repair.flip is none or any run: List<Int> {
      run.has(at)
        and is_run_of_flips(street, @repairs.map(each => each.flip), run)
        and gains_two(run, houses, as_drawn, @findings)
    }
  }
}
