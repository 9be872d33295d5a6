// Finds which of many ranges have a number, without trying them all. It's a segment tree: each
// range is filed under the few largest stretches of numbers that it covers whole. Ranges that are
// filed together form a group, and an answer is a few groups, however many ranges are in them.
part proofs/range_index

import big { Nat }
import system
import ./ranges { Number, Range, is_number }

pub type RangeIndex { end: Nat, root: Stretch }

type Stretch { lanes: List<Lane>, halves: Halves }
type Halves = whole | split(below: Stretch, middle: Nat, above: Stretch)

// The ranges with one stride that cover a stretch. There's a group for each remainder.
data Lane { stride: Stride, groups: Map<Remainder, Size> }

type Stride { step: Nat, width: Size }
  claim @step.value() > 0

// A remainder that fits in a word is worked out and looked up without allocating.
type Remainder = small(u64) | large(Nat)

// A range in the form that it's filed in, and a tag for the caller to know it by. `end` is one more
// than its last number.
pub type Entry {
  first: Nat,
  end: Nat,
  stride: Stride,
  remainder: Remainder,
  pub readonly tag: Size,
}

pub spec fn Entry.has(self, digits: [u8]) -> Bool {
  opaque

  number = value_of_digits(digits, 10)
  is_number(digits) and @spans(number) and @stride.fits(digits, @remainder)
}

// Whether `groups_with` returns this group for these digits.
pub spec fn RangeIndex.finds(self, group: Int, digits: [u8]) -> Bool {
  opaque

  number = value_of_digits(digits, 10)
  is_number(digits) and number < @end.value() and any_finds(@root.path(number), group, digits)
}

// Whether the groups that it finds have the tags of just the entries that have these digits.
pub spec fn RangeIndex.is_right_for(
  self,
  digits: [u8],
  entries: [Entry],
  groups: [List<Size>],
) -> Bool {
  (every group: Size {
    if @finds(group, digits) { group < groups.size }
  })
    and every tag: Size {
      (any group in 0..groups.size { @finds(group, digits) and groups[group].has(tag) })
        == has_tagged(entries, tag, digits)
    }
}

pub spec fn has_tagged(entries: [Entry], tag: Int, digits: [u8]) -> Bool {
  any entry in entries { entry.tag == tag and entry.has(digits) }
}

pub fn Entry.new(range: Range, tag: Size) -> Entry {
  claim result.tag == tag
  claim every digits: List<u8> { result.has(digits) == range.includes(digits) }

  Entry {
    first: range.first,
    end: range.last.add(Nat.from_u64(1)),
    stride: Stride { step: range.step, width: range.padding() },
    remainder: remainder_of(range.first, range.step),
    tag,
  }
}

// Returns the index, and the tags in each of its groups.
pub fn build(take given: List<Entry>) -> (RangeIndex, List<List<Size>>) {
  claim every digits: List<u8> { result.0.is_right_for(digits, old given, result.1) }

  entries = merged(given)
  var cuts = List<Nat>(), end = Nat.zero(), groups = List<List<Size>>()
  for entry in entries {
    cuts.push(entry.first)
    cuts.push(entry.end)
    if entry.end.compare(end) > 0 { end = entry.end }
  }

  cuts.retain(cut => not cut.is_zero() and cut != end)
  cuts.sort_with((a, b) => a.compare(b) < 0)
  cuts.dedup()
  root = file(entries, Nat.zero(), end, cuts, edit groups)
  index = RangeIndex { end, root }
  prove every digits: List<u8> { index.is_right_for(digits, old given, groups) } by {
    filed_is_right(index, digits, old given, entries, groups)
  }

  (index, groups)
}

// Joins overlapping ranges that have the same tag, so that a number is found in fewer groups.
fn merged(take entries: List<Entry>) -> List<Frozen<Entry>> {
  claim every digits: List<u8> { are_alike(result, old entries, digits) }

  entries.sort_with((a, b) => a.is_before(b))
  var joined = List<Frozen<Entry>>()
  for at, entry in entries {
    invariant every digits: List<u8> { are_alike(joined, entries[..at], digits) }

    if joined.last() is some(last) and last.joined_with(entry) is some(both) {
      joined[joined.size - 1] = Frozen.of(both)
    } else {
      joined.push(Frozen.of(entry))
    }
  }

  joined
}

fn Entry.is_before(self, other: Entry) -> Bool {
  if @tag == other.tag { @first.compare(other.first) < 0 } else { @tag < other.tag }
}

fn Entry.joined_with(self, later: Entry) -> Entry? {
  claim if result is some(both) {
    both.tag == @tag == later.tag
      and every digits: List<u8> { both.has(digits) == (@has(digits) or later.has(digits)) }
  }

  if @tag != later.tag or @stride != later.stride or @remainder != later.remainder { return none }
  if @first.compare(later.first) > 0 or @end.compare(later.first) < 0 { return none }
  Entry { ..self, end: if @end.compare(later.end) < 0 { later.end } else { @end } }
}

fn remainder_of(number: Nat, step: Nat) -> Remainder {
  claim step.value() > 0
    and result.is_canonical()
    and result.value() == number.value() % step.value()

  if number.to_u64() is some(small) and step.to_u64() is some(divisor) {
    return :small(small % divisor)
  }

  remainder = (number.div_rem(step) else panic("a step is never 0")).remainder
  if remainder.to_u64() is some(small) { :small(small) } else { :large(remainder) }
}

// Files the entries in the stretch that runs from `start` to just before `end`. The cuts are the
// places between those where an entry starts or ends, in order.
fn file(
  entries: [Frozen<Entry>],
  start: Nat,
  end: Nat,
  cuts: [Nat],
  edit groups: List<List<Size>>,
) -> Stretch {
  claim (old groups).is_prefix_of(groups)
  claim result.holds(entries, start.value(), end.value(), groups)

  covering = entries.filter(entry => entry.covers(start, end))
  lanes = lanes_for(covering, edit groups)
  others = entries.filter(entry => entry.overlaps(start, end) and not entry.covers(start, end))
  if others.is_empty() { return Stretch { lanes, halves: :whole } }

  half = cuts.size / 2
  spec after_lanes = groups
  below = file(others, start, cuts[half], cuts[..half], edit groups)
  spec after_below = groups
  above = file(others, cuts[half], end, cuts[half + 1..], edit groups)
  stretch = Stretch { lanes, halves: :split(below, cuts[half], above) }
  proof split_holds(
    stretch, entries, covering, others, start, end, after_lanes, after_below, groups,
  )
  stretch
}

fn Entry.covers(self, start: Nat, end: Nat) -> Bool {
  @first.compare(start) <= 0 and @end.compare(end) >= 0
}

fn Entry.overlaps(self, start: Nat, end: Nat) -> Bool {
  @first.compare(end) < 0 and @end.compare(start) > 0
}

fn lanes_for(entries: [Frozen<Entry>], edit groups: List<List<Size>>) -> List<Lane> {
  claim (old groups).is_prefix_of(groups) and have_just(result, entries, groups)

  var lanes = List<Lane>()
  by_stride = entries.group_by(entry => entry.stride)
  for stride, alike in by_stride {
    invariant every lane in lanes { lane.has_only(entries, groups) }

    lanes.push(lane_for(stride, alike, edit groups))
  }

  lanes
}

fn lane_for(stride: Stride, entries: [Frozen<Entry>], edit groups: List<List<Size>>) -> Lane {
  proved require every entry in entries { entry.stride == stride }
  claim (old groups).is_prefix_of(groups)
  claim every entry in entries { result.has(entry, groups) }
  claim result.has_only(entries, groups)

  var lane = Lane { stride, groups: Map() }
  by_remainder = entries.group_by(entry => entry.remainder)
  for remainder, alike in by_remainder {
    invariant lane.stride == stride and (old groups).is_prefix_of(groups)
    invariant every entry in entries { _rest.has(entry.remainder) or lane.has(entry, groups) }
    invariant lane.has_only(entries, groups)

    lane.groups[remainder] = groups.size
    groups.push(alike.map(entry => entry.tag))
  }

  lane
}

// Returns the groups of the ranges that have this number, padded as it is here.
pub fn RangeIndex.groups_with(self, digits: Str) -> List<Size> {
  claim every group: Size { result.has(group) == @finds(group, digits) }

  var found = List<Size>()
  number = Nat.parse_decimal(digits, system.no_limit) else return found
  if number.compare(@end) < 0 { @root.search(digits, number, edit found) }
  found
}

fn Stretch.search(self, digits: Str, number: Nat, edit found: List<Size>) {
  proved require is_number(digits) and number.value() == value_of_digits(digits, 10)
  claim every group: Size {
    found.has(group) == ((old found).has(group) or any_finds(@path(number.value()), group, digits))
  }

  for at, lane in @lanes {
    invariant every group: Size {
      found.has(group) == ((old found).has(group) or any_finds(@lanes[..at], group, digits))
    }

    if lane.group_with(digits, number) is some(group) { found.push(group) }
  }

  :split(below, middle, above) = @halves else return
  if number.compare(middle) < 0 {
    below.search(digits, number, edit found)
  } else {
    above.search(digits, number, edit found)
  }
}

fn Lane.group_with(self, digits: Str, number: Nat) -> Size? {
  proved require is_number(digits) and number.value() == value_of_digits(digits, 10)
  claim every group: Size { (result == group) == @finds(group, digits) }

  if not ranges.is_padded(digits, @stride.width) { return none }
  remainder = remainder_of(number, @stride.step)
  prove every other, _ in @groups {
    if @stride.fits(digits, other) { other == remainder }
  } by {
    one_form(other, remainder)
  }

  @groups.get(remainder)
}
