// Decides which names are printed. As in DNS, names that differ only in case are the same machine.

pub type Sieve { seen: Set<Text> = Set() }  // In lower case.

pub fn Sieve.new() -> Sieve { Sieve {} }

// Returns true the first time that it's given a name.
pub fn Sieve.admit(edit self, name: Str) -> Bool { @seen.put(name.lower_ascii()) }
