import ./rules/plan { Plan }
import ./rules/reduction { reduce }
import ./rules/strokes { Strokes }

test "every sample can be traced without dropping a corner" {
  sample = each(Sample.all)
  plan = Plan.of(Strokes.one(reduce(sample.scribble().points))) else panic("there's no plan")
  expect plan.cushions.size >= 4
  expect plan.corners.all(corner => corner.fate() != :dropped)
}
