// Defines the list of a pattern's names, for claims to use, and ties it to the pattern's size and
// to what the pattern matches. None of this is built.
import ./meaning { any_stands_for, parts_span, spans, stands_for }
import ./ranges
import ./sizes { exact_product, exact_size, exact_total }
import ./syntax { Node }

// The node's names in order, with any repeats.
pub spec fn names_of(node: Node) -> [List<u8>] {
  match node {
    :text(text) => [text.bytes]
    :range(range) => range_list(0, range.exact_count()).map(index => range.exact_number(index))
    :sequence(parts) => joined_names(parts, parts.size)
    :bracket(_, choices) => choices.flat_map(choice => names_of(choice))
  }
}

// The names of a sequence's first `count` parts. The last of those parts changes fastest.
pub spec fn joined_names(parts: [Node], count: Int) -> [List<u8>] {
  if not 0 < count <= parts.size { return [[]] }
  pairs(joined_names(parts, count - 1), names_of(parts[count - 1]))
}

pub spec fn pairs(heads: [List<u8>], tails: [List<u8>]) -> [List<u8>] {
  heads.flat_map(head => tails.map(tail => head + tail))
}

pub spec fn all_names(patterns: [Node]) -> [List<u8>] {
  patterns.flat_map(pattern => names_of(pattern))
}

pub spec fn has_in_any_case(list: [List<u8>], name: [u8]) -> Bool {
  any listed in list { name.equals_no_case_ascii(listed) }
}

pub spec fn has_leading_dash(names: [List<u8>]) -> Bool {
  any name in names { name.starts_with("-") }
}

// The size that's checked against the limit is the number of names.
pub proof fn size_counts_names(node: Node) {
  claim names_of(node).size == exact_size(node)

  if node is :sequence(parts) { product_counts_names(parts, parts.size) }
  if node is :bracket(_, choices) { total_counts_names(choices, choices.size) }
}

pub proof fn product_counts_names(parts: [Node], count: Int) {
  claim joined_names(parts, count).size == exact_product(parts, count)

  if 0 < count <= parts.size {
    product_counts_names(parts, count - 1)
    size_counts_names(parts[count - 1])
    pairs_multiply(joined_names(parts, count - 1), names_of(parts[count - 1]))
  }
}

pub proof fn total_counts_names(choices: [Node], count: Int) {
  require 0 <= count <= choices.size
  claim all_names(choices[..count]).size == exact_total(choices[..count])

  if count > 0 {
    total_counts_names(choices, count - 1)
    size_counts_names(choices[count - 1])
  }
}

pub proof fn pairs_multiply(heads: [List<u8>], tails: [List<u8>]) {
  claim pairs(heads, tails).size == heads.size * tails.size

  if heads.size > 0 { pairs_multiply(heads[..heads.size - 1], tails) }
}

// A pattern matches just the names that it expands to, so it means the same as an exclusion.
pub proof fn matches_its_names(pattern: Node, name: [u8]) {
  claim stands_for(pattern, name) == has_in_any_case(names_of(pattern), name)

  spans_its_names(pattern, name, 0, name.size)
}

pub proof fn match_their_names(patterns: [Node], name: [u8]) {
  claim any_stands_for(patterns, name) == has_in_any_case(all_names(patterns), name)

  prove every pattern in patterns {
    stands_for(pattern, name) == has_in_any_case(names_of(pattern), name)
  } by {
    matches_its_names(pattern, name)
  }
}

pub proof fn case_is_ignored(patterns: [Node], name: [u8]) {
  claim any_stands_for(patterns, name.lower_ascii()) == any_stands_for(patterns, name)

  match_their_names(patterns, name)
  match_their_names(patterns, name.lower_ascii())
}

proof fn spans_its_names(node: Node, name: [u8], from: Int, to: Int) {
  require 0 <= from <= to <= name.size
  claim spans(node, name, from, to) == has_in_any_case(names_of(node), name[from..to])

  match node {
    :text(_) => {}
    :range(range) => ranges.includes_its_numbers(range, name[from..to])
    :sequence(parts) => parts_span_their_names(parts, parts.size, name, from, to)
    :bracket(_, choices) => {
      prove every choice in choices {
        spans(choice, name, from, to) == has_in_any_case(names_of(choice), name[from..to])
      } by {
        spans_its_names(choice, name, from, to)
      }
    }
  }
}

proof fn parts_span_their_names(parts: [Node], count: Int, name: [u8], from: Int, to: Int) {
  require 0 <= from <= to <= name.size
  claim parts_span(parts, count, name, from, to)
    == has_in_any_case(joined_names(parts, count), name[from..to])

  if 0 < count <= parts.size {
    heads = joined_names(parts, count - 1)
    tails = names_of(parts[count - 1])
    prove every cut in from..=to {
      parts_span(parts, count - 1, name, from, cut) == has_in_any_case(heads, name[from..cut])
        and spans(parts[count - 1], name, cut, to) == has_in_any_case(tails, name[cut..to])
    } by {
      parts_span_their_names(parts, count - 1, name, from, cut)
      spans_its_names(parts[count - 1], name, cut, to)
    }

    pairs_split(heads, tails, name, from, to)
  }
}

proof fn pairs_split(heads: [List<u8>], tails: [List<u8>], name: [u8], from: Int, to: Int) {
  require 0 <= from <= to <= name.size
  claim has_in_any_case(pairs(heads, tails), name[from..to]) == any cut in from..=to {
    has_in_any_case(heads, name[from..cut]) and has_in_any_case(tails, name[cut..to])
  }

  piece = name[from..to]
  pairs_have(heads, tails, piece)
  prove every head in heads {
    every tail in tails {
      if piece.equals_no_case_ascii(head + tail) {
        from + head.size <= to
          and has_in_any_case(heads, name[from..from + head.size])
          and has_in_any_case(tails, name[from + head.size..to])
      }
    }
  }
}

proof fn pairs_have(heads: [List<u8>], tails: [List<u8>], name: [u8]) {
  claim has_in_any_case(pairs(heads, tails), name) == any head in heads {
    any tail in tails { name.equals_no_case_ascii(head + tail) }
  }

  if heads.size > 0 { pairs_have(heads[..heads.size - 1], tails, name) }
}
