// Puts each station's list in the order that its tremors were recorded.
import ./tremors { Problem, Tremor, is_in_order_of_lines, read_lines }

// How the lines were put in the order that the station recorded them. A `jumbled` list is left as
// it's listed, though it seems to be in no order.
pub type Arrangement = as_listed | jumbled | reversed | sorted

pub data Catalog {
  tremors: List<Tremor> = [],
  problems: List<Problem> = [],
  arrangement: Arrangement = :as_listed,
}

// The neighbor's clock is trusted, so its times give its order.
pub fn read_neighbor(text: Str) -> Catalog {
  claim is_permutation(result.tremors, read_lines(text).tremors)
  claim every at in 1..result.tremors.size {
    result.tremors[at - 1].stamp <= result.tremors[at].stamp
  }

  var catalog = as_listed(text)
  if trend_of(catalog.tremors).falls > 0 { catalog.arrangement = :sorted }
  catalog.tremors.sort_by(tremor => tremor.stamp)
  catalog
}

// The station's clock may have jumped back, so the order of its lines is the order of its tremors.
// A list that plainly runs from the newest is turned round. One that's in no order looks just like
// a clock that's reset again and again, so only the technician can say that it may be sorted.
pub fn read_station(text: Str, may_sort: Bool = false) -> Catalog {
  spec listed = read_lines(text).tremors
  spec falls = count_falls(listed)
  spec rises = count_rises(listed)
  claim is_permutation(result.tremors, listed)
  claim is_arranged_as_it_says(result)

  // It's in no order if its stamps both fall and rise over five times, and at over a fifth of them.
  spec is_jumbled = falls > 5 and rises > 5 and 5 * falls > listed.size and 5 * rises > listed.size
  claim (result.arrangement == :sorted) == (is_jumbled and may_sort)
  claim (result.arrangement == :jumbled) == (is_jumbled and not may_sort)
  claim (result.arrangement == :reversed) == (not is_jumbled and falls > 2 * rises + 1)

  // A clock that mostly runs forward keeps its order, however often and however far it's reset.
  claim if falls <= rises and not (is_jumbled and may_sort) { is_in_order_of_lines(result.tremors) }

  var catalog = as_listed(text)
  trend = trend_of(catalog.tremors)
  if min(trend.falls, trend.rises) > max(5, catalog.tremors.size / 5) {
    if may_sort { catalog.tremors.sort_by(tremor => tremor.stamp) }
    catalog.arrangement = if may_sort { :sorted } else { :jumbled }
  } else if trend.falls > 2 * trend.rises + 1 {
    catalog.tremors.reverse()
    catalog.arrangement = :reversed
  }

  catalog
}

fn as_listed(text: Str) -> Catalog {
  listed = read_lines(text)
  Catalog { tremors: take listed.tremors, problems: take listed.problems }
}

// The page tells the technician how the lines were arranged, so that has to be so.
pub spec fn is_arranged_as_it_says(catalog: Catalog) -> Bool {
  tremors = catalog.tremors
  match catalog.arrangement {
    :as_listed | :jumbled => is_in_order_of_lines(tremors)
    :reversed => is_from_last_line(tremors)
    :sorted => every at in 1..tremors.size { tremors[at - 1].stamp <= tremors[at].stamp }
  }
}

pub spec fn is_from_last_line(tremors: [Tremor]) -> Bool {
  every later in 0..tremors.size {
    every earlier in 0..later { tremors[earlier].line > tremors[later].line }
  }
}

spec fn count_falls(tremors: [Tremor]) -> Int {
  range_list(1, tremors.size).count(at => tremors[at].stamp < tremors[at - 1].stamp)
}

spec fn count_rises(tremors: [Tremor]) -> Int {
  range_list(1, tremors.size).count(at => tremors[at].stamp > tremors[at - 1].stamp)
}

// How many stamps are later than the one before, and how many are earlier.
data Trend { rises: Int = 0, falls: Int = 0 }

fn trend_of(tremors: [Tremor]) -> Trend {
  claim result.falls == count_falls(tremors) and result.rises == count_rises(tremors)

  var trend = Trend {}
  for at in 1..tremors.size {
    if tremors[at].stamp > tremors[at - 1].stamp { trend.rises += 1 }
    if tremors[at].stamp < tremors[at - 1].stamp { trend.falls += 1 }
  }

  trend
}
