// A plant as it stands, with each part's neighbors and place worked out. Rules, cuts, counts and
// drawings all read a Survey, and none of them can change it.
import ./brackets { depth, is_balanced }
import ./neighbors
import ./plant { Part, Plant, Symbol }
import ./tidying { tidied }
import ./trellis { Point, Trellis }

pub data Place {
  foot: Point,
  end: Point,  // the same as the foot, for all but stems
  order: Int,  // 0 on the main shoot, 1 on its side branches, and so on
}

// Whether any of the part lies beyond the trellis.
pub fn Place.is_outside(self, frame: Trellis) -> Bool {
  not frame.holds(@foot) or not frame.holds(@end)
}

// Each list has an entry for each symbol.
pub type Survey {
  pub readonly symbols: Plant,
  pub readonly below: List<Int?>,
  pub readonly above: List<Int?>,
  pub readonly places: List<Place>,
}
  claim is_balanced(@symbols)
  claim @below.size == @symbols.size
    and @above.size == @symbols.size
    and @places.size == @symbols.size
  claim every at in 0..@symbols.size { @below[at] == neighbors.walk_down(@symbols, at, 0) }
  claim every at in 0..@symbols.size { @above[at] == neighbors.walk_up(@symbols, at + 1, 0) }
  claim every at in 0..@symbols.size { is_in_place(@symbols, @places, at) }

const root = Point { x: 0.0, y: 0.0 }

// A part stands on the end of the one below it, and reaches as far as its own length and angle say.
pub spec fn is_in_place(symbols: [Symbol], places: [Place], at: Int) -> Bool {
  if not (0 <= at < symbols.size and at < places.size) { return false }
  :part(part) = symbols[at] else return true
  place = places[at]
  foot = if neighbors.walk_down(symbols, at, 0) is some(below) { places[below].end } else { root }
  identical(place.foot, foot)
    and identical(place.end, reach(foot, part))
    and place.end.x.is_finite()
    and place.end.y.is_finite()
    and depth(symbols[..at]) == place.order
}

// Whether the way down to the root from `at` passes through `other`.
pub spec fn grows_from(vine: Survey, at: Int, other: Int) -> Bool {
  decreases at
  claim if result { other < at }

  below = neighbors.walk_down(vine.symbols, at, 0) else return false
  below == other or grows_from(vine, below, other)
}

pub spec fn takes_off(vine: Survey, cut: Int, at: Int) -> Bool {
  at == cut or grows_from(vine, at, cut)
}

pub proof fn grows_from_is_transitive(vine: Survey, at: Int, middle: Int, cut: Int) {
  require takes_off(vine, middle, at), grows_from(vine, middle, cut)
  decreases at
  claim grows_from(vine, at, cut)

  if at != middle and neighbors.walk_down(vine.symbols, at, 0) is some(below) {
    grows_from_is_transitive(vine, below, middle, cut)
  }
}

// Where a part ends.
fn reach(foot: Point, part: Part) -> Point {
  turn = part.heading().to_radians()
  Point { x: foot.x + part.length * turn.sin(), y: foot.y + part.length * turn.cos() }
}

// The stems' lengths add up to more than a number can hold.
pub data TooLong {}

pub fn Survey.new(take grown: Plant) -> Survey {
  proved require is_balanced(grown)
  claim if succeeds {
    identical(result.symbols, tidied(old grown, (old grown).size))
  }

  claim if succeeds {
    identical(
      result.symbols.filter(symbol => symbol is :part(_)),
      (old grown).filter(symbol => symbol is :part(_)),
    )
  }

  symbols = tidying.without_empty_branches(grown)
  below = neighbors.all_below(symbols)
  above = neighbors.all_above(symbols)
  places = lay_out(symbols, below)
  Survey { symbols, below, above, places }
}

// Each part starts where the one below it ends.
fn lay_out(symbols: Plant, below: [Int?]) -> List<Place> {
  proved require is_balanced(symbols) and below.size == symbols.size
  proved require every at in 0..symbols.size { below[at] == neighbors.walk_down(symbols, at, 0) }
  claim if succeeds {
    result.size == symbols.size and every at in 0..symbols.size { is_in_place(symbols, result, at) }
  }

  proof brackets.never_closes_early(symbols)
  var places = List<Place>(), order = 0
  for at, symbol in symbols {
    invariant places.size == at and depth(symbols[..at]) == order

    // A part's bearer comes before it, and so is already in its place.
    invariant every done in 0..at { is_in_place(symbols, places, done) }

    foot = if below[at] is some(bearer) { places[bearer].end } else { root }
    var end = foot
    match symbol {
      :open => order += 1
      :close => order -= 1
      :part(part) => end = reach(foot, part)
    }

    if not (end.x.is_finite() and end.y.is_finite()) { fail TooLong {} }
    places.push(Place { foot, end, order })
  }

  places
}

pub fn Survey.part(self, at: Int) -> read Part {
  :part(part) = @symbols[at] else panic("a bracket was taken for a part")
  part
}
