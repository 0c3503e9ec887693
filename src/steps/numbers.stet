// A step's number, such as 3 or 2.1.
pub module

pub type Levels = List<Int> where not it.is_empty()
pub data Number { levels: Levels }

Number is Ordered  // level by level: 2, 2.1, 2.9, 2.10, 3

pub Number is Shown {
  fn text(self) -> Text { @levels.map(level => "{level}").join(".") }
}

pub fn Number.new(take levels: Levels) -> Number { Number { levels } }

pub fn Number.is_sub_step(self) -> Bool { @levels.size > 1 }

// Steps 3 and 3.1 are over 3.1.2.
pub fn Number.is_over(self, other: Number) -> Bool {
  claim result
    == (@levels.size < other.levels.size
      and every at, level in @levels { other.levels[at] == level })

  @levels.size < other.levels.size and other.levels.starts_with(@levels)
}

// It adds 1 to one of these levels, or adds a level, and any new or deeper levels are 1.
pub spec fn Number.is_next_after(self, latest: [Int]) -> Bool {
  any at in 0..@levels.size {
    at <= latest.size
      and (every i in 0..at { @levels[i] == latest[i] })
      and @levels[at] == (if at < latest.size { latest[at] + 1 } else { 1 })
      and every i in at + 1..@levels.size { @levels[i] == 1 }
  }
}

// `latest` has the levels of the latest step's number, and is empty at the start.
pub fn Number.comes_next(self, latest: [Int]) -> Bool {
  claim result == @is_next_after(latest)

  at = @levels.common_prefix(latest).size
  changed = @levels.get(at) else return false
  changed - 1 == (latest.get(at) else 0) and @levels[at + 1..].all(level => level == 1)
}
