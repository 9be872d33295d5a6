// Proves that the odometer gives each of a pattern's names, in order. Before it gives name number
// n, its dials are `settings_at(pattern, n)`, less any at the end that are on 0. `spell` puts those
// back as it reads that name, and `advance` then turns them to the settings for n + 1.
part of odometer

// A Dial, with numbers of any size.
spec data Setting { position: Int, count: Int }

spec fn settings(dials: [Dial]) -> [Setting] {
  dials.map(dial => Setting { position: Int(dial.position), count: Int(dial.count) })
}

// The dials that spell the node's name number `index`.
spec fn settings_at(node: Node, index: Int) -> [Setting] {
  match node {
    :text(_) => []
    :range(range) => [Setting { position: index, count: range.exact_count() }]
    :sequence(parts) => parts_settings_at(parts, parts.size, index)
    :bracket(_, choices) => choices_settings_at(choices, choices.size, index)
  }
}

// The same, for a sequence's first `count` parts.
spec fn parts_settings_at(parts: [Node], count: Int, index: Int) -> [Setting] {
  if not 0 < count <= parts.size { return [] }
  size = exact_size(parts[count - 1])
  parts_settings_at(parts, count - 1, index / size) + settings_at(parts[count - 1], index % size)
}

// The same, for a name that comes from one of a bracket's first `count` choices.
spec fn choices_settings_at(choices: [Node], count: Int, index: Int) -> [Setting] {
  if not 0 < count <= choices.size { return [] }
  earlier = exact_total(choices[..count - 1])
  if index < earlier { return choices_settings_at(choices, count - 1, index) }
  [Setting { position: count - 1, count: choices.size }]
    + settings_at(choices[count - 1], index - earlier)
}

spec fn without_last_zeros(dials: [Setting]) -> [Setting] {
  claim result.size <= dials.size and result == dials[..result.size]
  claim every at in result.size..dials.size { dials[at].position == 0 }

  last = dials.last() else return []
  if last.position == 0 { without_last_zeros(dials[..dials.size - 1]) } else { dials }
}

// What `advance` does.
spec fn advanced(dials: [Setting]) -> [Setting] {
  last = dials.last() else return []
  others = dials[..dials.size - 1]
  if last.position + 1 < last.count {
    others + [Setting { ..last, position: last.position + 1 }]
  } else {
    advanced(others)
  }
}

// How far `spell` has got.
spec data Progress { used: List<Setting>, unused: List<Setting>, name: List<u8> }

spec fn progress(dials: [Dial], dials_read: Int, name: [u8]) -> Progress {
  split = min(max(dials_read, 0), dials.size)
  Progress { used: settings(dials)[..split], unused: settings(dials)[split..], name }
}

spec fn next_setting(before: Progress, count: Int) -> Setting {
  before.unused.first() else Setting { position: 0, count }
}

spec fn past_dial(before: Progress, count: Int) -> Progress {
  Progress {
    ..before,
    used: before.used + [next_setting(before, count)],
    unused: before.unused[min(1, before.unused.size)..],
  }
}

// What `spell` does.
spec fn spelled(node: Node, before: Progress) -> Progress {
  match node {
    :text(text) => Progress { ..before, name: before.name + text.bytes }
    :range(range) => Progress {
      ..past_dial(before, range.exact_count()),
      name: before.name + range.exact_number(next_setting(before, range.exact_count()).position),
    }
    :sequence(parts) => parts_spelled(parts, parts.size, before)
    :bracket(_, choices) => {
      at = next_setting(before, choices.size).position
      if 0 <= at < choices.size {
        spelled(choices[at], past_dial(before, choices.size))
      } else {
        before
      }
    }
  }
}

spec fn parts_spelled(parts: [Node], count: Int, before: Progress) -> Progress {
  if not 0 < count <= parts.size { return before }
  spelled(parts[count - 1], parts_spelled(parts, count - 1, before))
}

proof fn reads_next_name(pattern: Node, index: Int) {
  require 0 <= index < exact_size(pattern)

  spec dials = settings_at(pattern, index)
  claim names_of(pattern).size == exact_size(pattern)
  claim spelled(pattern, Progress { used: [], unused: without_last_zeros(dials), name: [] })
    == Progress { used: dials, unused: [], name: names_of(pattern)[index] }
  claim advanced(dials).is_empty() == (index + 1 == exact_size(pattern))
  claim if index + 1 < exact_size(pattern) {
    advanced(dials) == without_last_zeros(settings_at(pattern, index + 1))
  }

  expansion.size_counts_names(pattern)
  spells_name(pattern, index, Progress { used: [], unused: without_last_zeros(dials), name: [] })
  advances(pattern, index)
  if index + 1 < exact_size(pattern) { starts_at_zero(pattern, index + 1) }
}

// Spelling

// Whether the unused dials begin with these, if a missing one is taken to be on 0.
spec fn is_set_to(before: Progress, dials: [Setting]) -> Bool {
  every at, dial in dials {
    if at < before.unused.size { before.unused[at] == dial } else { dial.position == 0 }
  }
}

spec fn past(before: Progress, dials: [Setting], name: [u8]) -> Progress {
  Progress {
    used: before.used + dials,
    unused: before.unused[min(dials.size, before.unused.size)..],
    name: before.name + name,
  }
}

proof fn set_in_turn(
  before: Progress,
  first: [Setting],
  second: [Setting],
  head: [u8],
  tail: [u8],
) {
  require is_set_to(before, first + second)
  claim is_set_to(before, first) and is_set_to(past(before, first, head), second)
  claim past(past(before, first, head), second, tail) == past(before, first + second, head + tail)
}

proof fn spells_name(node: Node, index: Int, before: Progress) {
  require 0 <= index < names_of(node).size, is_set_to(before, settings_at(node, index))
  claim spelled(node, before) == past(before, settings_at(node, index), names_of(node)[index])

  match node {
    :text(_) => {}
    :range(_) => prove next_setting(before, settings_at(node, index)[0].count) == settings_at(node, index)[0]
    :sequence(parts) => parts_spell_name(parts, parts.size, index, before)
    :bracket(_, choices) => {
      expansion.size_counts_names(node)
      at = choice_at(choices, choices.size, index)
      inner = index - exact_total(choices[..at])
      dial = Setting { position: at, count: choices.size }
      settings_of_choice(choices, choices.size, at, index)
      name_of_choice(choices, at, inner)
      set_in_turn(before, [dial], settings_at(choices[at], inner), [], names_of(choices[at])[inner])
      prove next_setting(before, choices.size) == dial
      prove past_dial(before, choices.size) == past(before, [dial], [])
      spells_name(choices[at], inner, past_dial(before, choices.size))
    }
  }
}

proof fn parts_spell_name(parts: [Node], count: Int, index: Int, before: Progress) {
  require 0 <= index < joined_names(parts, count).size
  require is_set_to(before, parts_settings_at(parts, count, index))
  claim parts_spelled(parts, count, before)
    == past(before, parts_settings_at(parts, count, index), joined_names(parts, count)[index])

  if 0 < count <= parts.size {
    last = parts[count - 1]
    size = exact_size(last)
    heads = joined_names(parts, count - 1)
    expansion.size_counts_names(last)
    pair_at(heads, names_of(last), index)
    first = parts_settings_at(parts, count - 1, index / size)
    set_in_turn(
      before,
      first,
      settings_at(last, index % size),
      heads[index / size],
      names_of(last)[index % size],
    )
    parts_spell_name(parts, count - 1, index / size, before)
    spells_name(last, index % size, past(before, first, heads[index / size]))
  }
}

proof fn pair_at(heads: [List<u8>], tails: [List<u8>], index: Int) {
  require tails.size > 0, 0 <= index < pairs(heads, tails).size
  claim 0 <= index / tails.size < heads.size
  claim pairs(heads, tails)[index] == heads[index / tails.size] + tails[index % tails.size]

  others = heads[..heads.size - 1]
  expansion.pairs_multiply(heads, tails)
  if index < pairs(others, tails).size { pair_at(others, tails, index) }
}

// Which of the first `count` choices gives name number `index`.
spec fn choice_at(choices: [Node], count: Int, index: Int) -> Int {
  claim if 0 < count <= choices.size and 0 <= index < exact_total(choices[..count]) {
    0 <= result < count
      and 0 <= index - exact_total(choices[..result]) < exact_size(choices[result])
  }

  if not 0 < count <= choices.size { return 0 }
  if index < exact_total(choices[..count - 1]) {
    choice_at(choices, count - 1, index)
  } else {
    count - 1
  }
}

proof fn settings_of_choice(choices: [Node], count: Int, at: Int, index: Int) {
  require 0 <= at < count <= choices.size
  require 0 <= index - exact_total(choices[..at]) < exact_size(choices[at])
  claim index < exact_total(choices[..count])
  claim choices_settings_at(choices, count, index)
    == [Setting { position: at, count: choices.size }]
      + settings_at(choices[at], index - exact_total(choices[..at]))

  if at + 1 < count { settings_of_choice(choices, count - 1, at, index) }
}

proof fn name_of_choice(choices: [Node], at: Int, index: Int) {
  require 0 <= at < choices.size, 0 <= index < exact_size(choices[at])

  spec earlier = exact_total(choices[..at])
  claim index < names_of(choices[at]).size and 0 <= earlier + index < all_names(choices).size
  claim all_names(choices)[earlier + index] == names_of(choices[at])[index]

  expansion.total_counts_names(choices, at)
  expansion.size_counts_names(choices[at])
  prove all_names(choices)
    == all_names(choices[..at]) + names_of(choices[at]) + all_names(choices[at + 1..])
}

// Advancing

proof fn advanced_joined(first: [Setting], second: [Setting]) {
  claim advanced(first + second)
    == if advanced(second).is_empty() { advanced(first) } else { first + advanced(second) }

  if second.size > 0 { advanced_joined(first, second[..second.size - 1]) }
}

proof fn trimmed_joined(first: [Setting], second: [Setting]) {
  claim without_last_zeros(first + second)
    == if without_last_zeros(second).is_empty() {
      without_last_zeros(first)
    } else {
      first + without_last_zeros(second)
    }

  if second.size > 0 { trimmed_joined(first, second[..second.size - 1]) }
}

// The dials are all on 0 for the first name, and for no other.
proof fn starts_at_zero(node: Node, index: Int) {
  require 0 <= index < exact_size(node)
  claim without_last_zeros(settings_at(node, index)).is_empty() == (index == 0)

  if node is :sequence(parts) { parts_start_at_zero(parts, parts.size, index) }
  if node is :bracket(_, choices) {
    at = choice_at(choices, choices.size, index)
    inner = index - exact_total(choices[..at])
    settings_of_choice(choices, choices.size, at, index)
    starts_at_zero(choices[at], inner)
    trimmed_joined([Setting { position: at, count: choices.size }], settings_at(choices[at], inner))
  }
}

proof fn parts_start_at_zero(parts: [Node], count: Int, index: Int) {
  require 0 <= index < exact_product(parts, count)
  claim without_last_zeros(parts_settings_at(parts, count, index)).is_empty() == (index == 0)

  if 0 < count <= parts.size {
    last = parts[count - 1]
    size = exact_size(last)
    parts_start_at_zero(parts, count - 1, index / size)
    starts_at_zero(last, index % size)
    trimmed_joined(
      parts_settings_at(parts, count - 1, index / size),
      settings_at(last, index % size),
    )
  }
}

proof fn advances(node: Node, index: Int) {
  require 0 <= index < exact_size(node)
  claim advanced(settings_at(node, index))
    == if index + 1 < exact_size(node) {
      without_last_zeros(settings_at(node, index + 1))
    } else {
      []
    }

  if node is :sequence(parts) { parts_advance(parts, parts.size, index) }
  if node is :bracket(_, choices) {
    at = choice_at(choices, choices.size, index)
    inner = index - exact_total(choices[..at])
    dial = Setting { position: at, count: choices.size }
    settings_of_choice(choices, choices.size, at, index)
    advances(choices[at], inner)
    advanced_joined([dial], settings_at(choices[at], inner))
    if inner + 1 < exact_size(choices[at]) {
      settings_of_choice(choices, choices.size, at, index + 1)
      starts_at_zero(choices[at], inner + 1)
      trimmed_joined([dial], settings_at(choices[at], inner + 1))
    } else if at + 1 < choices.size {
      settings_of_choice(choices, choices.size, at + 1, index + 1)
      trimmed_joined([Setting { ..dial, position: at + 1 }], settings_at(choices[at + 1], 0))
    }
  }
}

proof fn parts_advance(parts: [Node], count: Int, index: Int) {
  require 0 <= index < exact_product(parts, count)
  claim advanced(parts_settings_at(parts, count, index))
    == if index + 1 < exact_product(parts, count) {
      without_last_zeros(parts_settings_at(parts, count, index + 1))
    } else {
      []
    }

  if 0 < count <= parts.size {
    last = parts[count - 1]
    size = exact_size(last)
    slow = index / size
    fast = index % size
    parts_advance(parts, count - 1, slow)
    advances(last, fast)
    advanced_joined(parts_settings_at(parts, count - 1, slow), settings_at(last, fast))
    if fast + 1 < size {
      starts_at_zero(last, fast + 1)
      trimmed_joined(parts_settings_at(parts, count - 1, slow), settings_at(last, fast + 1))
    } else {
      trimmed_joined(parts_settings_at(parts, count - 1, slow + 1), settings_at(last, 0))
    }
  }
}
