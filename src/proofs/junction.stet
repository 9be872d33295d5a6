// Proves that a junction's branches lead to just what its exits do.
part of junction

spec fn any_allows(labels: [Label], branch: Int, name: [u8], from: Int, to: Int) -> Bool {
  any label in labels {
    label.branch == branch and to == from + label.text.size and has_at(name, from, label.text)
  }
}

spec fn Numbers.allows(self, branch: Int, name: [u8], from: Int, to: Int) -> Bool {
  0 <= from <= to <= name.size
    and @index.finds(branch, name[from..to])
    and (@splits_digits or to == name.size or not name[to].is_digit())
}

spec fn Numbers.spells(
  self,
  routes: Routes,
  branches: [List<Place>],
  name: [u8],
  from: Int,
) -> Bool {
  any branch, places in branches {
    any to in from..=name.size {
      @allows(branch, name, from, to) and routes.any_spells(places, name, to)
    }
  }
}

// Whether there's no branch past this many.
spec fn Numbers.is_within(self, count: Int) -> Bool {
  every number: List<u8> {
    every group: Size {
      if @index.finds(group, number) { group < count }
    }
  }
}

spec fn Junction.is_within(self, count: Int) -> Bool {
  (every label in @labels { label.branch < count })
    and if @numbers is some(numbers) { numbers.is_within(count) }
}

spec fn are_entries_for(entries: [Entry], exits: [NumberExit]) -> Bool {
  entries.size == exits.size and every at, entry in entries {
    entry.tag == exits[at].next
      and every number: List<u8> { entry.has(number) == exits[at].range.includes(number) }
  }
}

proof fn numbers_spell(
  routes: Routes,
  exits: [NumberExit],
  entries: [Entry],
  numbers: Numbers,
  groups: [List<Size>],
  branches: [List<Place>],
  name: List<u8>,
  from: Int,
) {
  require 0 <= from <= name.size <= Size.max_items(), are_entries_for(entries, exits)
  require every number: List<u8> { numbers.index.is_right_for(number, entries, groups) }
  require numbers.splits_digits or every exit in exits { routes.refuses_digit(exit.next) }
  require identical(branches, groups.map(group => group.map(step => Place { step })))
  claim numbers.spells(routes, branches, name, from)
    == any exit in exits { routes.spells_number(exit, name, from) }

  prove every to in from..=name.size {
    (any branch, places in branches {
      numbers.allows(branch, name, from, to) and routes.any_spells(places, name, to)
    })
      == any exit in exits {
        exit.range.includes(name[from..to]) and routes.spells(Place { step: exit.next }, name, to)
      }
  } by {
    spec number = name[from..to]
    groups_spell(routes, entries, numbers.index, groups, branches, number, name, to)
  }
}

proof fn groups_spell(
  routes: Routes,
  entries: [Entry],
  index: RangeIndex,
  groups: [List<Size>],
  branches: [List<Place>],
  number: [u8],
  name: [u8],
  to: Int,
) {
  require index.is_right_for(number, entries, groups)
  require identical(branches, groups.map(group => group.map(step => Place { step })))
  claim (any branch, places in branches {
    index.finds(branch, number) and routes.any_spells(places, name, to)
  })
    == any entry in entries {
      entry.has(number) and routes.spells(Place { step: entry.tag }, name, to)
    }

  prove every at, group in groups {
    routes.any_spells(branches[at], name, to)
      == any step in group { routes.spells(Place { step }, name, to) }
  }
}
