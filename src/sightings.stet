// Which sweeps saw each thing, be it a lock, a wait or a process.

// `by_item` has the items in the order that they were first seen, each with its sweeps' indexes.
pub type Sightings<T: Key + Copy + Owned> {
  pub readonly by_item: Map<T, List<Size>>,
  pub readonly sweep_count: Size,
}
  claim every _, indexes in @by_item {
    indexes.last() is some(latest)
      and latest < @sweep_count
      and every index in indexes { index <= latest }
  }

pub fn Sightings.new() -> Sightings<T> { Sightings { by_item: Map(), sweep_count: 0 } }

pub spec fn Sightings.has(self, item: T, index: Size) -> Bool {
  @by_item.get(item) is some(indexes) and indexes.has(index)
}

// Adds the next sweep, which saw just these items.
pub fn Sightings.add_sweep(edit self, seen: [T]) {
  claim @sweep_count == old @sweep_count + 1
  claim every item: T {
    every index: Size {
      @has(item, index)
        == if index == old @sweep_count { seen.has(item) } else { (old self).has(item, index) }
    }
  }

  for item in seen { @by_item.get_or_insert(item, []).push(@sweep_count) }
  @sweep_count += 1
}

// `seen_in` gives the items that one sweep saw.
pub fn of<S, T: Key + Copy + Owned>(sweeps: [S], seen_in: fn(S) -> List<T>) -> Sightings<T> {
  claim every item: T {
    every index: Size {
      result.has(item, index) == (index < sweeps.size and seen_in(sweeps[index]).has(item))
    }
  }

  var sightings = Sightings<T>()
  for sweep in sweeps { sightings.add_sweep(seen_in(sweep)) }
  sightings
}
