// Why a shape that can end has a value: it's built from values of its parts.
part of resolve

spec fn are_sensible(shapes: [Shape]) -> Bool {
  every shape in shapes { meaning.is_sensible(shape, shapes.size) }
}

spec fn Resolver.is_sound(self) -> Bool {
  are_sensible(@shapes) and every _, id in @ids { id < @shapes.size }
}

spec fn has_values_for_parts(shapes: [Shape], shape: Shape) -> Bool {
  match shape {
    :list(lengths, item) => if lengths.low is some(low) and low > 0 { has_value(shapes, item) }
    :record(fields) => every _, field in fields {
      field.is_optional or has_value(shapes, field.shape)
    }
    :choice(cases) => any _, case in cases { has_value(shapes, case) }
    else => true
  }
}

spec data Entries { list: List<Entry> }

// Whether `entries` all fit, and include the required fields among the first `count`.
spec fn fills(entries: Entries, shapes: [Shape], fields: Map<Text, Field>, count: Int) -> Bool {
  (every entry in entries.list {
    fields.get(entry.name) is some(field) and fits(entry.value, shapes, field.shape, :refused)
  })
    and every at, field in fields.entry_list() {
      at >= count or field.value.is_optional or entries.list.any(entry => entry.name == field.key)
    }
}

proof fn fields_can_be_filled(shapes: [Shape], fields: Map<Text, Field>, count: Int) {
  require 0 <= count <= fields.size
  require every _, field in fields { field.is_optional or has_value(shapes, field.shape) }
  claim any entries: Entries { fills(entries, shapes, fields, count) }
  decreases count

  if count == 0 {
    prove fills(Entries { list: [] }, shapes, fields, count)
  } else {
    fields_can_be_filled(shapes, fields, count - 1)
    last = fields.entry_list()[count - 1]
    if not last.value.is_optional {
      prove every earlier: Entries {
        every value: Value {
          if fills(earlier, shapes, fields, count - 1)
              and fits(value, shapes, last.value.shape, :refused) {
            fills(
              Entries { list: earlier.list + [Entry { name: last.key, value }] },
              shapes,
              fields,
              count,
            )
          }
        }
      }
    }
  }
}

proof fn value_is_built(shapes: [Shape], id: Size) {
  require id < shapes.size, are_sensible(shapes), has_values_for_parts(shapes, shapes[id])
  claim has_value(shapes, id)

  match shapes[id] {
    :nothing => { prove fits(:nothing, shapes, id, :refused) }
    :boolean => { prove fits(:boolean(true), shapes, id, :refused) }
    :integer(range) | :number(range) => {
      meaning.ends_are_in_range(range)
      amount = if (range.low else range.high) is some(end) {
        end.value()
      } else {
        Fraction { top: 0 }
      }

      prove fits(:number(amount), shapes, id, :refused)
    }
    :text(lengths) => { prove fits(:text(lengths.low else 0), shapes, id, :refused) }
    :list(lengths, item) => if lengths.low is some(low) and low > 0 {
      prove every value: Value {
        if fits(value, shapes, item, :refused) {
          fits(:list(meaning.copies(value, low)), shapes, id, :refused)
        }
      }
    } else {
      prove fits(:list([]), shapes, id, :refused)
    }
    :record(fields) => {
      fields_can_be_filled(shapes, fields, fields.size)
      prove every entries: Entries {
        if fills(entries, shapes, fields, fields.size) {
          fits(:record(entries.list), shapes, id, :refused)
        }
      }
    }
    :choice(cases) => {
      prove every name, case in cases {
        every held: Value {
          if fits(held, shapes, case, :refused) { fits(:case(name, held), shapes, id, :refused) }
        }
      }
    }
  }
}
