import ./rules/drawing { Drawing }
import ./rules/plan { Plan }

test "every sample can be traced without dropping a corner" {
  sample = each(Sample.all)
  plan = Plan.of(Drawing.of(sample.scribble()).figure) else panic("there's no plan")
  expect plan.cushions.size >= 4
  expect plan.corners.all(corner => corner.fate() != :dropped)
}
