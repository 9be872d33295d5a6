// Proves that the lanes on the way down to a number have just the entries that span it.
part of range_index

spec fn Remainder.value(self) -> Int {
  match self {
    :small(small) => small
    :large(large) => large.value()
  }
}

spec fn Remainder.is_canonical(self) -> Bool {
  (self is :small(_)) == (@value() <= u64.max_value())
}

spec fn Stride.fits(self, digits: [u8], remainder: Remainder) -> Bool {
  number = value_of_digits(digits, 10)
  remainder.is_canonical()
    and remainder.value() == number % @step.value()
    and digits == zero_padded(number, @width)
}

spec fn Entry.spans(self, number: Int) -> Bool { @first.value() <= number < @end.value() }

spec fn are_alike(joined: [Frozen<Entry>], given: [Entry], digits: [u8]) -> Bool {
  every tag: Size {
    (any entry in joined { entry.tag == tag and entry.has(digits) })
      == has_tagged(given, tag, digits)
  }
}

spec fn Lane.finds(self, wanted: Int, digits: [u8]) -> Bool {
  any remainder, group in @groups { group == wanted and @stride.fits(digits, remainder) }
}

spec fn any_finds(lanes: [Lane], group: Int, digits: [u8]) -> Bool {
  any lane in lanes { lane.finds(group, digits) }
}

spec fn Stretch.path(self, number: Int) -> [Lane] {
  :split(below, middle, above) = @halves else return @lanes
  @lanes + if number < middle.value() { below.path(number) } else { above.path(number) }
}

spec fn Lane.has(self, entry: Entry, groups: [List<Size>]) -> Bool {
  @stride == entry.stride
    and @groups.get(entry.remainder) is some(group)
    and group < groups.size
    and groups[group].has(entry.tag)
}

spec fn Lane.has_only(self, entries: [Frozen<Entry>], groups: [List<Size>]) -> Bool {
  every remainder, group in @groups {
    group < groups.size and every tag in groups[group] {
      any entry in entries {
        entry.tag == tag and entry.stride == @stride and entry.remainder == remainder
      }
    }
  }
}

spec fn spanning(entries: [Frozen<Entry>], number: Int) -> [Frozen<Entry>] {
  entries.filter(entry => entry.spans(number))
}

spec fn have_just(lanes: [Lane], entries: [Frozen<Entry>], groups: [List<Size>]) -> Bool {
  opaque

  (every entry in entries {
    any lane in lanes { lane.has(entry, groups) }
  }) and every lane in lanes { lane.has_only(entries, groups) }
}

spec fn Stretch.holds(
  self,
  entries: [Frozen<Entry>],
  start: Int,
  end: Int,
  groups: [List<Size>],
) -> Bool {
  every number: Number {
    if start <= number.value < end {
      have_just(@path(number.value), spanning(entries, number.value), groups)
    }
  }
}

proof fn one_form(a: Remainder, b: Remainder) {
  claim if a.is_canonical() and b.is_canonical() and a.value() == b.value() { a == b }

  if a is :large(x) and b is :large(y) { x.equals_by_value(y) }
}

proof fn more_groups(
  lanes: [Lane],
  entries: [Frozen<Entry>],
  few: [List<Size>],
  more: [List<Size>],
) {
  require have_just(lanes, entries, few), few.is_prefix_of(more)
  claim have_just(lanes, entries, more)
}

proof fn more_lanes(
  upper: [Lane],
  lower: [Lane],
  entries: [Frozen<Entry>],
  start: Nat,
  end: Nat,
  number: Int,
  groups: [List<Size>],
) {
  require start.value() <= number < end.value()
  require have_just(upper, entries.filter(entry => entry.covers(start, end)), groups)
  require have_just(
    lower,
    spanning(
      entries.filter(entry => entry.overlaps(start, end) and not entry.covers(start, end)),
      number,
    ),
    groups,
  )
  claim have_just(upper + lower, spanning(entries, number), groups)

  wanted = spanning(entries, number)
  covering = entries.filter(entry => entry.covers(start, end))
  others = entries.filter(entry => entry.overlaps(start, end) and not entry.covers(start, end))
  prove every entry in entries {
    entry.covers(start, end)
      == (entry.first.value() <= start.value() and entry.end.value() >= end.value())
  }

  prove every entry in entries {
    if entry.spans(number) { entry.overlaps(start, end) }
  }

  prove every entry in covering { wanted.has(entry) }
  prove every entry in spanning(others, number) { wanted.has(entry) }
  prove every entry in wanted { covering.has(entry) or others.has(entry) }
  prove every entry in wanted { covering.has(entry) or spanning(others, number).has(entry) }
  prove every entry in wanted {
    any lane in upper + lower { lane.has(entry, groups) }
  }

  prove every lane in upper { lane.has_only(wanted, groups) }
  prove every lane in lower { lane.has_only(wanted, groups) }
}

proof fn split_holds(
  stretch: Stretch,
  entries: [Frozen<Entry>],
  covering: [Frozen<Entry>],
  others: [Frozen<Entry>],
  start: Nat,
  end: Nat,
  after_lanes: [List<Size>],
  after_below: [List<Size>],
  groups: [List<Size>],
) {
  require identical(covering, entries.filter(entry => entry.covers(start, end)))
  require identical(
    others,
    entries.filter(entry => entry.overlaps(start, end) and not entry.covers(start, end)),
  )
  require after_lanes.is_prefix_of(after_below), after_below.is_prefix_of(groups)
  require have_just(stretch.lanes, covering, after_lanes)
  require stretch.halves is :split(lower, cut, upper)
    and lower.holds(others, start.value(), cut.value(), after_below)
    and upper.holds(others, cut.value(), end.value(), groups)
  claim stretch.holds(entries, start.value(), end.value(), groups)

  :split(below, middle, above) = stretch.halves else return
  more_groups(stretch.lanes, covering, after_lanes, groups)
  prove every number: Number {
    if start.value() <= number.value < end.value() {
      have_just(stretch.path(number.value), spanning(entries, number.value), groups)
    }
  } by {
    spec is_below = number.value < middle.value()
    spec deeper = if is_below { below.path(number.value) } else { above.path(number.value) }
    more_lanes(stretch.lanes, deeper, entries, start, end, number.value, groups)
  }
}

proof fn lanes_find(lanes: [Lane], entries: [Frozen<Entry>], groups: [List<Size>], digits: [u8]) {
  require have_just(lanes, entries, groups)
  claim every group: Size {
    if any_finds(lanes, group, digits) { group < groups.size }
  }

  claim every tag: Size {
    (any group in 0..groups.size { any_finds(lanes, group, digits) and groups[group].has(tag) })
      == any entry in entries {
        entry.tag == tag and entry.stride.fits(digits, entry.remainder)
      }
  }
}

proof fn filed_is_right(
  index: RangeIndex,
  digits: [u8],
  given: [Entry],
  entries: [Frozen<Entry>],
  groups: [List<Size>],
) {
  require are_alike(entries, given, digits), index.root.holds(entries, 0, index.end.value(), groups)
  require every entry in entries { entry.end.value() <= index.end.value() }
  claim index.is_right_for(digits, given, groups)

  number = Number { value: value_of_digits(digits, 10) }
  if number.value < index.end.value() {
    lanes_find(index.root.path(number.value), spanning(entries, number.value), groups, digits)
  }
}
