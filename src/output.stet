// Goes through the names that a run prints, and makes each only when it's asked for.
import ./expansion { all_names }
import ./odometer { Odometer }
import ./request { Request }
import ./selection { names_to_print }
import ./sieve { Sieve }
import ./syntax { Node }

pub type Output {
  odometer: Odometer? = none,  // The pattern that's being expanded.
  later_patterns: [Node],
  sieve: Sieve,
}

// The names that it has yet to give.
pub spec fn Output.remaining(self) -> [List<u8>] {
  selection.starts_alike(@sieve.given, @unsifted(), @sieve.exclusions, @sieve.is_short)
  @whole()[@sieve.output().size..]
}

// All of its names, with those that it has given.
spec fn Output.whole(self) -> [List<u8>] {
  names_to_print(@sieve.given + @unsifted(), @sieve.exclusions, @sieve.is_short)
}

spec fn Output.unsifted(self) -> [List<u8>] {
  (if @odometer is some(odometer) { odometer.remaining() } else { [] }) + all_names(@later_patterns)
}

// Call this only after the request's `check_size` has passed.
pub fn Output.new(wanted: Request, is_short: Bool) -> Output {
  claim result.remaining()
    == names_to_print(all_names(wanted.patterns), wanted.exclusions, is_short)

  Output {
    later_patterns: wanted.patterns,
    sieve: Sieve(wanted.exclusions, is_short, wanted.name_count()),
  }
}

pub fn as_list(wanted: Request, is_short: Bool) -> List<Text> {
  claim result == names_to_print(all_names(wanted.patterns), wanted.exclusions, is_short)

  Output(wanted, is_short).list()
}

pub Output is Iterator {
  fn next(edit self) -> Text? {
    claim if result is some(name) {
      (old self).remaining() == [name.bytes] + @remaining()
    } else {
      (old self).remaining() == [] and @remaining() == []
    }

    while @next_unsifted() is some(name) {
      invariant @whole() == (old self).whole() and @sieve.output() == (old @sieve).output()

      if @sieve.sift(name) is some(shown) {
        proof selection.starts_alike(@sieve.given, @unsifted(), @sieve.exclusions, @sieve.is_short)
        return shown
      }
    }

    none
  }
}

fn Output.next_unsifted(edit self) -> Text? {
  claim identical(@sieve, old @sieve)
  claim if result is some(name) {
    (old self).unsifted() == [name.bytes] + @unsifted()
  } else {
    (old self).unsifted() == [] and @unsifted() == []
  }

  loop {
    invariant @unsifted() == (old self).unsifted()

    if edit @odometer is some(odometer) and odometer.next() is some(name) { return name }
    if @later_patterns.is_empty() { return none }
    @odometer = Odometer(@later_patterns[0])
    @later_patterns = @later_patterns[1..]
  }
}
