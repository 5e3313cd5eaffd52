// The three heads, and a way to keep one value for each.

// The heads are listed in the order in which they came out of the egg.
pub table Head | title: Str {
  lion         | "Lion"
  goat         | "Goat"
  snake        | "Snake"
}

claim Int(Head.lion) < Int(Head.goat) < Int(Head.snake)

pub fn Head.others(self) -> [Head; 2] {
  claim every head: Head { result.has(head) == (head != self) }

  match self {
    :lion => [:goat, :snake]
    :goat => [:lion, :snake]
    :snake => [:lion, :goat]
  }
}

pub data PerHead<T> { lion: T, goat: T, snake: T }

pub fn per_head<T>(make: fn(Head) -> T) -> PerHead<T> {
  PerHead { lion: make(:lion), goat: make(:goat), snake: make(:snake) }
}

pub fn PerHead.of(self, head: Head) -> edit T {
  match head {
    :lion => @lion
    :goat => @goat
    :snake => @snake
  }
}
