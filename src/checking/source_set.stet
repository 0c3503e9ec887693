// A set of one machine's sources, each given by its position in the machine's list.
pub module

import ./search { Mention }

// The list is frozen so that a step that names many sources can share them with many sub-steps. A
// search of a sorted list is quicker than a Set for the usual one or two.
pub type SourceSet { sorted: Frozen<List<Size>> }
  claim every j in 0..@sorted.value.size {
    every i in 0..j { @sorted.value[i] < @sorted.value[j] }
  }

pub spec fn SourceSet.includes(self, source: Int) -> Bool {
  any listed in @sorted.value { listed == source }
}

pub spec fn is_mentioned(source: Int, mentions: [Mention]) -> Bool {
  any mention in mentions { mention.source == source }
}

pub fn SourceSet.of(mentions: [Mention]) -> SourceSet {
  claim every source: Int { result.includes(source) == is_mentioned(source, mentions) }

  var sorted = mentions.map(mention => mention.source)
  sorted.sort()
  sorted.dedup()
  SourceSet { sorted: Frozen.of(sorted) }
}

pub fn SourceSet.has(self, source: Int) -> Bool {
  claim result == @includes(source)

  sorted = @sorted.value
  at = sorted.partition_point(other => other < source)
  at < sorted.size and sorted[at] == source
}

// Returns each source once, in the machine's order.
pub fn SourceSet.members(self) -> [Size] {
  claim every source: Int {
    @includes(source) == any member in result { member == source }
  }

  @sorted.value
}
