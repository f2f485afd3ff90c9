// A service's operations and the shapes of their messages. Shapes don't refer to types by name, so
// renaming a type can't affect a verdict.
import ./limits { Limits }
import ./number { Number }

// A position in a description's `shapes`. All uses of a shared type have the same one, and a
// recursive type leads back to its own.
pub type ShapeId = Size

pub type Shape =
  | nothing  // What a choice's case holds if it's only a name.
  | boolean
  | integer(Limits<Number>)
  | number(Limits<Number>)
  | text(length: Limits<Int>)
  | list(length: Limits<Int>, item: ShapeId)
  | record(fields: Map<Text, Field>)
  | choice(cases: Map<Text, ShapeId>)

pub data Field { shape: ShapeId, is_optional: Bool }
pub data Operation { request: ShapeId, response: ShapeId }

pub data Description {
  operations: Map<Text, Operation>,
  shapes: List<Shape>,
  // The type whose declaration writes each named shape, and not its aliases. These only say where a
  // change is.
  type_names: Map<ShapeId, Text> = Map(),
}
