// Turns the text of a description into a Description, by replacing type names with shapes. It
// refuses one that no service could really have.
part resolve_proofs

import scan
import ./description { Description, Field, Operation, Shape, ShapeId }
import ./fraction { Fraction }
import ./meaning { Entry, Value, fits, has_value }
import ./syntax { Definition, Name, Type }

type Resolver {
  source: scan.Scanner,
  ids: Map<Text, ShapeId> = Map(),
  shapes: List<Shape> = [],
  type_names: Map<ShapeId, Text> = Map(),
}

// Fails with a scan.ParseError, or with TooDeep.
pub fn read(contents: Str) -> Description {
  claim if succeeds {
    meaning.is_well_formed(result.shapes) and not result.operations.is_empty()
  }

  text = contents.trim_prefix("\u{feff}")  // Editors don't show a byte-order mark, or count it.
  document = syntax.parse(text)
  var resolver = Resolver { source: scan.new(text) }
  resolver.define(document.definitions)
  var operations = Map<Text, Operation>()
  for operation in document.operations {
    request = resolver.id_of(operation.request)
    response = resolver.id_of(operation.response)
    operations[operation.name.text] = Operation { request, response }
  }

  resolver.reject_endless(document.definitions)

  // An empty file is far likelier to be an accident than a service, and would pass any release.
  if operations.is_empty() { fail resolver.source.error("there are no operations") }
  Description { operations, shapes: take resolver.shapes, type_names: take resolver.type_names }
}

// Every name gets its id before any shape is built, so that types can refer to later ones.
fn Resolver.define(edit self, definitions: [Definition]) {
  proved require @is_sound(),
    every definition in definitions { syntax.is_sensible(definition.body) }
  claim if succeeds { @is_sound() }

  var aliases = Map<Text, Name>()
  for definition in definitions {
    if definition.body is :named(target) {
      aliases[definition.name.text] = target
    } else {
      @ids[definition.name.text] = @shapes.size
      @type_names[@shapes.size] = definition.name.text
      @shapes.push(:nothing)
    }
  }

  for _, target in aliases { @follow_alias(target, aliases) }
  for name, target in aliases { @ids[name] = @look_up(target) }
  for definition in definitions {
    invariant @is_sound()

    if definition.body is :named(_) { continue }
    shape = @shape_of(definition.body)
    @shapes[@ids[definition.name.text]] = shape
  }
}

// Gives an id to each alias on the way from `start` to a real type.
fn Resolver.follow_alias(edit self, start: Name, aliases: Map<Text, Name>) {
  proved require @is_sound()
  claim if succeeds { @is_sound() }

  var name = start, passed = Set<Text>()
  while not @ids.has(name.text) {
    target = aliases.get(name.text) else break
    if not passed.add(name.text) { fail @error(name, "is only a name for itself") }
    name = target
  }

  id = @look_up(name)
  for alias in passed { @ids[alias] = id }
}

fn Resolver.look_up(self, name: Name) -> ShapeId {
  @ids.get(name.text) else fail @error(name, "isn't declared")
}

fn Resolver.error(self, name: Name, complaint: Str) -> scan.ParseError {
  @source.error_at(name.at, "the type `{name.text}` {complaint}")
}

fn Resolver.id_of(edit self, written: Type) -> ShapeId {
  proved require @is_sound(), syntax.is_sensible(written)
  claim if succeeds {
    @is_sound() and old @shapes.size <= @shapes.size and result < @shapes.size
  }

  if written is :named(name) { return @look_up(name) }
  shape = @shape_of(written)
  @shapes.push(shape)
  @shapes.size - 1
}

// Members are kept in order of name, so the order that they were written in can't affect a report.
fn Resolver.shape_of(edit self, written: Type) -> Shape {
  proved require @is_sound(), syntax.is_sensible(written)
  claim if succeeds {
    @is_sound() and old @shapes.size <= @shapes.size and meaning.is_sensible(result, @shapes.size)
  }

  match written {
    :named(_) => panic("a name shares the shape that it refers to")
    :simple(shape) => shape
    :list(length, item) => :list(length, @id_of(item))
    :record(members) => {
      var fields = Map<Text, Field>()
      for member in members.sorted_by(each => each.name.text[..]) {
        fields[member.name.text] = Field {
          shape: @id_of(member.holds),
          is_optional: member.is_optional,
        }
      }

      :record(fields)
    }
    :choice(members) => {
      var cases = Map<Text, ShapeId>()
      for member in members.sorted_by(each => each.name.text[..]) {
        cases[member.name.text] = @id_of(member.holds)
      }

      :choice(cases)
    }
  }
}

// No message can hold a type such as `type A = { next: A }`, so findings in it would be false
// alarms.
fn Resolver.reject_endless(self, definitions: [Definition]) {
  proved require are_sensible(@shapes)
  claim if succeeds { meaning.is_well_formed(@shapes) }

  can_end = find_finite(@shapes)
  var id = can_end.find(false) else return

  // Follow the endless parts until one repeats, to blame a type on the cycle, and not one that
  // only uses it. Every cycle has a named type.
  var visits = List.filled(@shapes.size, 0)
  while visits[id] < 2 {
    visits[id] += 1
    id = required_parts(@shapes[id]).first_where(part => not can_end[part])
      else panic("an endless shape has an endless part")
  }

  culprit = definitions.first_where(definition => visits[@ids[definition.name.text]] == 2)
    else panic("a cycle has a named type")
  fail @error(culprit.name, "always contains itself, so no message can hold one")
}

// Returns a flag for each shape, which is set if it has a value of finite size. The counts
// say when to look at a shape, and `can_be_built` decides.
fn find_finite(shapes: [Shape]) -> List<Bool> {
  proved require are_sensible(shapes)
  claim result.size == shapes.size and every id, is_set in result {
    if is_set { has_value(shapes, id) }
  }

  var users = List.filled(shapes.size, List<ShapeId>()), parts_needed = List<Int>()
  var ready = List<ShapeId>()
  for id, shape in shapes {
    parts = required_parts(shape)
    for part in parts { users[part].push(id) }
    parts_needed.push(if shape is :choice(_) { 1 } else { parts.size })
    if parts.is_empty() { ready.push(id) }
  }

  var can_end = List.filled(shapes.size, false)
  while ready.pop() is some(id) {
    invariant every done, is_set in can_end {
      if is_set { has_value(shapes, done) }
    }

    if not can_be_built(shapes[id], can_end) { continue }
    proof value_is_built(shapes, id)
    can_end[id] = true
    for user in users[id] {
      parts_needed[user] -= 1
      if parts_needed[user] == 0 { ready.push(user) }
    }
  }

  can_end
}

fn can_be_built(shape: Shape, can_end: [Bool]) -> Bool {
  match shape {
    :nothing | :boolean | :integer(_) | :number(_) | :text(_) => true
    :list(length, item) => length.low == 0 or can_end[item]
    :record(fields) => fields.all((_, field) => field.is_optional or can_end[field.shape])
    :choice(cases) => cases.any((_, case) => can_end[case])
  }
}

// A value has to hold all of these, except that a choice holds just one.
fn required_parts(shape: Shape) -> List<ShapeId> {
  match shape {
    :nothing | :boolean | :integer(_) | :number(_) | :text(_) => []
    :list(length, item) => if length.low is some(low) and low > 0 { [item] } else { [] }
    :record(fields) =>
      fields.values().filter(field => not field.is_optional).map(field => field.shape)
    :choice(cases) => cases.values()
  }
}
