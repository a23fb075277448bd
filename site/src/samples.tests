import ./rules/drawing { Drawing }
import ./rules/figures { plan_of }

test "every sample can be traced without dropping a corner" {
  sample = each(Sample.all)
  plan = plan_of(Drawing.of(sample.scribble()).figure)
  expect plan.cushions.size >= 4
  expect plan.corners.all(corner => corner.fate() != :dropped)
}
