// What a description means: which messages it allows. The checker never builds a message, so this
// is only for claims. It says nothing of how two descriptions are compared.
import ./description { Description, Operation, Shape }
import ./fraction { Fraction }
import ./limits { Limits }
import ./number { Number }

pub spec type Value =
  | nothing
  | boolean(Bool)
  | number(Fraction)
  | text(length: Int)
  | list(List<Value>)
  | record(List<Entry>)
  | case(name: Text, held: Value)

pub spec data Entry { name: Text, value: Value }

// Whether a record may have fields that its shape doesn't list.
pub type UnknownFields = refused | ignored

pub spec fn fits(value: Value, shapes: [Shape], id: Int, unknown: UnknownFields) -> Bool {
  shape = shapes.get(id) else return false
  match value {
    :nothing => shape is :nothing
    :boolean(_) => shape is :boolean
    :number(amount) => {
      (shape is :number(range) and is_in_range(amount, range))
        or (shape is :integer(whole_range)
          and is_in_range(amount, whole_range)
          and amount.is_whole())
    }
    :text(length) => shape is :text(lengths) and is_length_in(length, lengths)
    :list(items) => {
      :list(lengths, item_id) = shape else return false
      is_length_in(items.size, lengths)
        and every item in items { fits(item, shapes, item_id, unknown) }
    }
    :record(entries) => {
      :record(fields) = shape else return false
      (every name, field in fields {
        field.is_optional or entries.any(entry => entry.name == name)
      })
        and every entry in entries {
          if fields.get(entry.name) is some(field) {
            fits(entry.value, shapes, field.shape, unknown)
          } else {
            unknown is :ignored
          }
        }
    }
    :case(name, held) => {
      shape is :choice(cases)
        and cases.get(name) is some(case)
        and fits(held, shapes, case, unknown)
    }
  }
}

pub spec fn is_in_range(amount: Fraction, range: Limits<Number>) -> Bool {
  (if range.low is some(low) { not amount.is_below(low.value()) })
    and (if range.high is some(high) { not high.value().is_below(amount) })
}

pub proof fn ends_are_in_range(range: Limits<Number>) {
  require range.are_in_order()
  claim if range.low is some(low) { is_in_range(low.value(), range) }
  claim if range.high is some(high) { is_in_range(high.value(), range) }

  if range.low is some(low) and range.high is some(high) { number.order_is_numeric(high, low) }
}

pub spec fn is_length_in(length: Int, lengths: Limits<Int>) -> Bool {
  length >= 0
    and (if lengths.low is some(low) { low <= length })
    and (if lengths.high is some(high) { length <= high })
}

// Whether every shape makes sense, and allows at least one value of finite size.
pub spec fn is_well_formed(shapes: [Shape]) -> Bool {
  every id in 0..shapes.size {
    is_sensible(shapes[id], shapes.size) and has_value(shapes, id)
  }
}

pub spec fn has_value(shapes: [Shape], id: Int) -> Bool {
  any value: Value { fits(value, shapes, id, :refused) }
}

// Whether a shape's limits make sense, and its parts are among the first `count` shapes.
pub spec fn is_sensible(shape: Shape, count: Int) -> Bool {
  match shape {
    :nothing | :boolean => true
    :integer(range) => range.are_in_order()
      and (if range.low is some(low) { low.value().is_whole() })
      and (if range.high is some(high) { high.value().is_whole() })
    :number(range) => range.are_in_order()
    :text(lengths) => are_lengths(lengths)
    :list(lengths, item) => are_lengths(lengths) and item < count
    :record(fields) => every _, field in fields { field.shape < count }
    :choice(cases) => every _, case in cases { case < count }
  }
}

pub spec fn are_lengths(lengths: Limits<Int>) -> Bool {
  lengths.low is some(low) and low >= 0 and lengths.are_in_order()
}

pub spec fn copies(value: Value, count: Int) -> [Value] {
  claim result.size == max(count, 0) and every item in result { item == value }
  decreases count

  if count <= 0 { [] } else { copies(value, count - 1) + [value] }
}

// Whether the proposed service accepts every request that an old client may send to an operation,
// and that client can read every response that it may get back.
pub spec fn keeps_working(published: Description, proposed: Description, name: Text) -> Bool {
  before = published.operations.get(name) else return true
  after = proposed.operations.get(name) else return false
  (every request: Value {
    if fits(request, published.shapes, before.request, :refused) {
      fits(request, proposed.shapes, after.request, :refused)
    }
  })
    and every response: Value {
      if fits(response, proposed.shapes, after.response, :refused) {
        fits(response, published.shapes, before.response, :ignored)
      }
    }
}

pub spec fn breaks_nothing(published: Description, proposed: Description) -> Bool {
  every name, _ in published.operations { keeps_working(published, proposed, name) }
}

// A published shape and a proposed one.
pub data Twins { before: Size, after: Size }

// Whether the two descriptions differ at most in how their types are named, ordered and shared.
// `twins` is the evidence, which says what became of each shape.
pub spec fn is_same_service(
  published: Description,
  proposed: Description,
  twins: Set<Twins>,
) -> Bool {
  are_twins(published.shapes, proposed.shapes, twins)
    and every name, before in published.operations {
      proposed.operations.get(name) is some(after)
        and twins.has(Twins { before: before.request, after: after.request })
        and twins.has(Twins { before: before.response, after: after.response })
    }
}

pub spec fn are_twins(published: [Shape], proposed: [Shape], twins: Set<Twins>) -> Bool {
  every pair in twins {
    published.get(pair.before) is some(before)
      and proposed.get(pair.after) is some(after)
      and is_same_shape(before, after, twins)
  }
}

pub spec fn is_same_shape(before: Shape, after: Shape, twins: Set<Twins>) -> Bool {
  match (before, after) {
    (:nothing, :nothing) | (:boolean, :boolean) => true
    (:integer(was), :integer(now)) | (:number(was), :number(now)) => was == now
    (:text(was), :text(now)) => was == now
    (:list(was, item), :list(now, new_item)) =>
      was == now and twins.has(Twins { before: item, after: new_item })
    (:record(was), :record(now)) => (every name, _ in now { was.has(name) })
      and every name, field in was {
        now.get(name) is some(twin)
          and twin.is_optional == field.is_optional
          and twins.has(Twins { before: field.shape, after: twin.shape })
      }
    (:choice(was), :choice(now)) => (every name, _ in now { was.has(name) })
      and every name, case in was {
        now.get(name) is some(twin) and twins.has(Twins { before: case, after: twin })
      }
    else => false
  }
}
