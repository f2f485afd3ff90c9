// Says where a description writes each of its shapes, as in `type Order.lines[]`.
import ./description { Description, Shape, ShapeId }
import ./judge { Step }
import ./report

// A shape is the whole of a type, a request or a response, or else it's written inside just one
// other shape.
type Origin = whole_type(name: Text) | whole_message(operation: Text) | inside(ShapeId, Step)

pub type Places { origins: Map<ShapeId, Origin> }

pub fn Places.new(description: Description) -> Places {
  var origins = Map<ShapeId, Origin>()
  for name, operation in description.operations {
    origins[operation.request] = :whole_message(name)
    origins[operation.response] = :whole_message(name)
  }

  for outer, shape in description.shapes {
    for (step, inner) in parts(shape) { origins[inner] = :inside(outer, step) }
  }

  // This comes last, since a named shape is written in its declaration, and not where it's used.
  for id, name in description.type_names { origins[id] = :whole_type(name) }
  Places { origins }
}

fn parts(shape: Shape) -> List<(Step, ShapeId)> {
  match shape {
    :nothing | :boolean | :integer(_) | :number(_) | :text(_) => []
    :list(_, item) => [(:item, item)]
    :record(fields) => fields.map((name, field) => (Step.field(name), field.shape))
    :choice(cases) => cases.map((name, case) => (Step.case(name), case))
  }
}

pub fn Places.text(self, shape: ShapeId) -> Text {
  claim result.starts_with("type ") or result.starts_with("operation ")

  match @origins[shape] {
    :whole_type(name) => "type {name}"
    :whole_message(operation) => "operation {report.spelled(operation)}"
    :inside(outer, step) => @text(outer) + report.step_text(step)
  }
}
