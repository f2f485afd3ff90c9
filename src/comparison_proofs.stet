// Why a pair that isn't broken is safe. The pairs that aren't broken all agree, and so do all the
// pairs inside them, so by induction on a value, no part of it can go wrong.
part of comparison

spec fn Comparison.is_valid(self, pair: Pair) -> Bool {
  pair.sent < @sender.size and pair.read < @reader.size
}

spec fn Comparison.agrees(self, pair: Pair) -> Bool {
  @is_valid(pair) and judge.agree(@side, @sender[pair.sent], @reader[pair.read])
}

spec fn Comparison.contains(self, outer: Pair, inner: Pair) -> Bool {
  @is_valid(outer) and judge.is_inside(inner, @sender[outer.sent], @reader[outer.read])
}

spec fn Comparison.is_recorded(self, outer: Pair, users: Map<Pair, List<Pair>>) -> Bool {
  every inner: Pair {
    if @contains(outer, inner) { users.get(inner) is some(outers) and outers.has(outer) }
  }
}

spec fn Comparison.is_closed(self, pairs: Set<Pair>, broken: Set<Pair>) -> Bool {
  every outer in pairs {
    if not broken.has(outer) {
      @agrees(outer) and every inner: Pair {
        if @contains(outer, inner) { pairs.has(inner) and not broken.has(inner) }
      }
    }
  }
}

proof fn unbroken_is_safe(messages: Comparison, pairs: Set<Pair>, broken: Set<Pair>, pair: Pair) {
  require messages.is_closed(pairs, broken), pairs.has(pair), not broken.has(pair)
  claim messages.is_safe(pair)

  prove every value: Value {
    if fits(value, messages.sender, pair.sent, :refused) {
      fits(value, messages.reader, pair.read, unknown_fields(messages.side))
    }
  } by {
    value_is_read(messages, pairs, broken, pair, value)
  }
}

proof fn value_is_read(
  messages: Comparison,
  pairs: Set<Pair>,
  broken: Set<Pair>,
  pair: Pair,
  value: Value,
) {
  require messages.is_closed(pairs, broken), pairs.has(pair), not broken.has(pair)
  require fits(value, messages.sender, pair.sent, :refused)
  claim fits(value, messages.reader, pair.read, unknown_fields(messages.side))

  prove messages.agrees(pair)

  unknown = unknown_fields(messages.side)
  sent = messages.sender[pair.sent]
  read = messages.reader[pair.read]
  match value {
    :list(items) => if sent is :list(_, from) and read is :list(_, to) {
      prove every item in items { fits(item, messages.reader, to, unknown) } by {
        inner = Pair { sent: from, read: to }
        prove messages.contains(pair, inner)
        value_is_read(messages, pairs, broken, inner, item)
      }
    }
    :record(entries) => if sent is :record(from) and read is :record(to) {
      prove every entry in entries {
        if to.has(entry.name) {
          fits(entry.value, messages.reader, to[entry.name].shape, unknown)
        }
      } by {
        inner = Pair { sent: from[entry.name].shape, read: to[entry.name].shape }
        prove messages.contains(pair, inner)
        value_is_read(messages, pairs, broken, inner, entry.value)
      }
    }
    :case(name, held) => if sent is :choice(from) and read is :choice(to) {
      inner = Pair { sent: from[name], read: to[name] }
      prove messages.contains(pair, inner)
      value_is_read(messages, pairs, broken, inner, held)
    }
    else => {}
  }
}
