// Finds which of many ranges have a number, without trying them all. It's a segment tree: each
// range is filed under the few largest stretches of numbers that it covers whole. Ranges that are
// filed together form a group, and an answer is a few groups, however many ranges are in them.
import big { Nat }
import system
import ./ranges { Range }

pub type RangeIndex { end: Nat, root: Stretch }

type Stretch { lanes: List<Lane>, halves: Halves }
type Halves = whole | split(below: Stretch, middle: Nat, above: Stretch)

// The ranges with one stride that cover a stretch. There's a group for each remainder.
data Lane { stride: Stride, groups: Map<Remainder, Size> }
data Stride { step: Nat, width: Size }

// A remainder that fits in a word is worked out and looked up without allocating.
type Remainder = small(u64) | large(Nat)

// A range in the form that it's filed in, and a tag for the caller to know it by. `end` is one more
// than its last number.
pub type Entry { first: Nat, end: Nat, stride: Stride, remainder: Remainder, tag: Size }

pub fn Entry.new(range: Range, tag: Size) -> Entry {
  Entry {
    first: range.first,
    end: range.last.add(Nat.from_u64(1)),
    stride: Stride { step: range.step, width: range.padding() },
    remainder: remainder_of(range.first, range.step),
    tag,
  }
}

// Returns the index, and the tags in each of its groups.
pub fn build(take given: List<Entry>) -> (RangeIndex, List<List<Size>>) {
  entries = merged(given)
  var bounds: List<Nat> = [Nat.zero()], groups = List<List<Size>>()
  for entry in entries {
    bounds.push(entry.first)
    bounds.push(entry.end)
  }

  bounds.sort_with((a, b) => a.compare(b) < 0)
  bounds.dedup()
  root = file(entries, List.filled_by(entries.size, at => Size(at)), bounds, edit groups)
  (RangeIndex { end: bounds[bounds.size - 1], root }, groups)
}

// Joins overlapping ranges that have the same tag, so that a number is found in fewer groups.
fn merged(take entries: List<Entry>) -> List<Entry> {
  entries.sort_with((a, b) => if a.tag == b.tag {
    a.first.compare(b.first) < 0
  } else {
    a.tag < b.tag
  })

  var joined = List<Entry>()
  for entry in take entries {
    if edit joined.last() is some(last) and last.runs_into(entry) {
      if last.end.compare(entry.end) < 0 { last.end = entry.end }
    } else {
      joined.push(entry)
    }
  }

  joined
}

fn Entry.runs_into(self, later: Entry) -> Bool {
  @tag == later.tag
    and @stride == later.stride
    and @remainder == later.remainder
    and @first.compare(later.first) <= 0
    and @end.compare(later.first) >= 0
}

fn remainder_of(number: Nat, step: Nat) -> Remainder {
  if number.to_u64() is some(small) and step.to_u64() is some(divisor) {
    return :small(small % divisor)
  }

  remainder = (number.div_rem(step) else panic("a step is never 0")).remainder
  if remainder.to_u64() is some(small) { :small(small) } else { :large(remainder) }
}

// Files the members in the stretch that runs from the first bound to just before the last.
fn file(
  entries: [Entry],
  members: [Size],
  bounds: [Nat],
  edit groups: List<List<Size>>,
) -> Stretch {
  start = bounds[0]
  end = bounds[bounds.size - 1]
  lanes = lanes_for(entries, members.filter(at => entries[at].covers(start, end)), edit groups)
  others = members.filter(at => entries[at].covers_part(start, end))
  if others.is_empty() { return Stretch { lanes, halves: :whole } }

  half = bounds.size / 2
  below = file(entries, others, bounds[..half + 1], edit groups)
  above = file(entries, others, bounds[half..], edit groups)
  Stretch { lanes, halves: :split(below, bounds[half], above) }
}

fn Entry.covers(self, start: Nat, end: Nat) -> Bool {
  @first.compare(start) <= 0 and @end.compare(end) >= 0
}

fn Entry.covers_part(self, start: Nat, end: Nat) -> Bool {
  @first.compare(end) < 0 and @end.compare(start) > 0 and not @covers(start, end)
}

fn lanes_for(entries: [Entry], members: [Size], edit groups: List<List<Size>>) -> List<Lane> {
  var lanes = List<Lane>()
  for stride, alike in members.group_by(at => entries[at].stride) {
    var lane = Lane { stride, groups: Map() }
    for remainder, group in alike.group_by(at => entries[at].remainder) {
      lane.groups[remainder] = groups.size
      groups.push(group.map(at => entries[at].tag))
    }

    lanes.push(lane)
  }

  lanes
}

// Returns the groups of the ranges that have this number, padded as it is here.
pub fn RangeIndex.groups_with(self, digits: Str) -> List<Size> {
  var found = List<Size>()
  number = Nat.parse_decimal(digits, system.no_limit) else return found
  if number.compare(@end) < 0 { @root.search(digits, number, edit found) }
  found
}

fn Stretch.search(self, digits: Str, number: Nat, edit found: List<Size>) {
  for lane in @lanes {
    if ranges.is_padded(digits, lane.stride.width)
        and lane.groups.get(remainder_of(number, lane.stride.step)) is some(group) {
      found.push(group)
    }
  }

  :split(below, middle, above) = @halves else return
  if number.compare(middle) < 0 {
    below.search(digits, number, edit found)
  } else {
    above.search(digits, number, edit found)
  }
}
