import json { Json }
import ./helpers { matrix_of }

data WrittenPlan { name: Text, grids: List<Grid> }
data Written is Json { plans: List<WrittenPlan> }

test "any names and values read back from the JSON as they were" (plans: List<WrittenPlan>) {
  conversions = plans.map(written => Conversion {
    matrix: matrix_of("///", name: written.name),
    outcomes: Map(),
    grids: written.grids,
  })

  expect json.decode_strict<Written>(plans_json(conversions)).plans == plans
}
