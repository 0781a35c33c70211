// Proposes pairs by rhythm alone, so it works however wrong the station's clock is.
//
// If two of the station's tremors are as far apart as two of the neighbor's, that's a *link*
// between two possible pairs. One link may be chance, but a run of them isn't. Each link scores the
// logarithm of how surprising it is, each new run has a price, and this finds the best chain of
// runs that keeps both lists in order. A jump of the clock just ends one run and begins another.
import ./chance
import ./pairing { Pair, Rulings }
import ./settings { Settings }
import ./tremors { Tremor }

// A link may pass over tremors that only one station heard, to as far as this many places on.
const reach = 8

// In a thick swarm an interval has hundreds of lookalikes, and only this many either way are tried.
const most_tried = 150

// An interval is compared with those that begin up to this many tremors either side of it.
const vicinity = 12

// Sparse tremors expect almost no echoes, and a single one doesn't make a drumbeat.
const stray_echoes = 1.0

// The most that two tremors score for being of like strength.
const best_likeness = 0.6

pub fn propose(
  station: [Tremor],
  neighbor: [Tremor],
  rulings: Rulings,
  settings: Settings,
) -> List<Pair> {
  var search = Search {
    rulings,
    settings,
    station: Beats.of(station),
    neighbor: Beats.of(neighbor),
    intervals: intervals_of(neighbor, settings),
    // There are this many places where a run could begin, and chance should pay for few of them.
    run_price: F64(station.size * neighbor.size + 1).ln() + 1.0,
    leaders: Leaders.new(neighbor.size),
    rows: List.filled(station.size, Map<Size, Size>()),
  }

  for at in 0..station.size { search.visit(at) }
  search.best_chain()
}

// A list as the search needs it. A rank runs from 0 for the weakest tremor to 1 for the strongest.
data Beats { times: List<F64>, ranks: List<F64?> }

fn Beats.of(tremors: [Tremor]) -> Beats {
  Beats { times: tremors.map(tremor => F64(tremor.stamp)), ranks: strength_ranks(tremors) }
}

// Ranks let a list of magnitudes be compared with a list of amplitudes.
pub fn strength_ranks(tremors: [Tremor]) -> List<F64?> {
  var strengths = tremors.filter_map(tremor => tremor.strength)
  strengths.sort_with((a, b) => a < b)
  tremors.map(tremor => tremor.strength.map(strength => {
    weaker = strengths.partition_point(other => other < strength)
    no_stronger = strengths.partition_point(other => other <= strength)
    F64(weaker + no_stronger) / F64(2 * strengths.size)
  }))
}

// The time between two of the neighbor's tremors. `echo_share` is how often the tremors round it
// are followed by the same interval.
data Interval { length: F64, from: Size, to: Size, echo_share: F64 }

fn intervals_of(tremors: [Tremor], settings: Settings) -> List<Interval> {
  var intervals = List<Interval>()
  for from, tremor in tremors {
    for to in from + 1..min(from + 1 + reach, tremors.size) {
      length = F64(tremors[to].stamp - tremor.stamp)
      echo_share = share_of_echoes(tremors, from, length, 2.0 * settings.spread_ms())
      intervals.push(Interval { length, from, to, echo_share })
    }
  }

  intervals.sort_with((a, b) => a.length < b.length)
  intervals
}

// A few hours of even beats are a small share of a winter, but they're no surprise to each other.
fn share_of_echoes(tremors: [Tremor], from: Size, length: F64, slack: F64) -> F64 {
  (first, last) = (max(0, from - vicinity), min(from + vicinity, tremors.size - 1))
  var echoes = 0.0
  for start in first..=last {
    due = F64(tremors[start].stamp) + length
    later = tremors[start + 1..min(start + 1 + 2 * reach, tremors.size)]
    if start != from and later.any(it => (F64(it.stamp) - due).abs() <= slack) { echoes += 1.0 }
  }

  // Any swarm has some echoes by chance, and `chance_of` has allowed for those.
  others = F64(last - first)
  by_chance = others * 2.0 * slack * others / F64(tremors[last].stamp - tremors[first].stamp + 1)
  if echoes > chance.ceiling(by_chance) + stray_echoes { echoes / others } else { 0.0 }
}

// The end of a chain. `before` is the position of the step that leads to it.
data Step { pair: Pair, score: F64, before: Size? }

type Search {
  rulings: Rulings,
  settings: Settings,
  station: Beats,
  neighbor: Beats,
  intervals: List<Interval>,
  run_price: F64,
  leaders: Leaders,
  steps: List<Step> = [],
  // For each of the station's tremors, the best step so far that pairs it with each neighbor's.
  rows: List<Map<Size, Size>>,
}

// Follows every link from one of the station's tremors. All the links to it are known by now.
fn Search.visit(edit self, from: Size) {
  for to in from + 1..min(from + 1 + reach, @rows.size) { @link(from, to) }
  for neighbor, step in replace(edit @rows[from], Map()) {
    @leaders.offer(neighbor, Leader { score: @steps[step].score, step })
  }
}

fn Search.link(edit self, from: Size, to: Size) {
  length = @station.times[to] - @station.times[from]
  slack = 2.0 * @settings.spread_ms() + @settings.steepest_slope() * length.abs()
  first = @intervals.partition_point(interval => interval.length < length - slack)
  end = @intervals.partition_point(interval => interval.length <= length + slack)

  // In a drumbeat of even tremors, every interval has lookalikes, and so none is a surprise.
  lookalike_share = F64(end - first - 1) / F64(@neighbor.times.size)
  skipping = F64((to - from) * (to - from + 1))
  if lookalike_share * skipping >= best_likeness.exp() { return }

  nearest = @intervals.partition_point(interval => interval.length < length)
  for at in max(first, nearest - most_tried)..min(end, nearest + most_tried) {
    interval = @intervals[at]
    start = Pair { station: from, neighbor: interval.from }
    finish = Pair { station: to, neighbor: interval.to }
    chance = max(chance_of(interval, length, @settings), max(lookalike_share, interval.echo_share))
    gain = @likeness(finish) - (chance * skipping).ln()
    if gain > 0.0 and @allows(start) and @allows(finish) { @extend(start, finish, gain) }
  }
}

// Returns how likely it is that unrelated tremors would come this close to making a link.
fn chance_of(interval: Interval, length: F64, settings: Settings) -> F64 {
  miss = (interval.length - length).abs() + settings.spread_ms()
  min(1.0, 2.0 * miss * F64(interval.to - interval.from) / (interval.length + 1.0))
}

// Tremors of like strength score a little, and unlike ones lose. Chance gains nothing on average.
fn Search.likeness(self, pair: Pair) -> F64 {
  here = @station.ranks[pair.station] else return 0.0
  there = @neighbor.ranks[pair.neighbor] else return 0.0
  best_likeness * (1.0 - 4.0 * (here - there).abs())
}

fn Search.allows(self, pair: Pair) -> Bool {
  (@rulings.pins.has_room_for(pair) and not @rulings.bars.has(pair)) or @rulings.pins.has(pair)
}

fn Search.extend(edit self, start: Pair, finish: Pair, gain: F64) {
  before = @best_step_to(start)
  _ = @keep_better(Step { pair: finish, score: @steps[before].score + gain, before })
}

// A pair is reached by a link, or else it begins a new run after the best chain that ends before
// it.
fn Search.best_step_to(edit self, pair: Pair) -> Size {
  leader = @leaders.best_before(pair.neighbor)

  // The technician has vouched for a pin, so a run that begins at one is free.
  price = if @rulings.pins.has(pair) { 0.0 } else { @run_price }
  @keep_better(Step { pair, score: leader.score - price, before: leader.step })
}

// Returns the position of the best step to this one's pair, which may be this one.
fn Search.keep_better(edit self, step: Step) -> Size {
  if @rows[step.pair.station].get(step.pair.neighbor) is some(known) {
    if step.score > @steps[known].score { @steps[known] = step }
    return known
  }

  @rows[step.pair.station][step.pair.neighbor] = @steps.size
  @steps.push(step)
  @steps.size - 1
}

fn Search.best_chain(self) -> List<Pair> {
  var chain = List<Pair>(), next = @leaders.best_before(@neighbor.times.size).step
  while next is some(at) {
    chain.push(@steps[at].pair)
    next = @steps[at].before
  }

  chain.reversed()
}

// The best chain so far. With no step, it's the empty one.
data Leader { score: F64 = 0.0, step: Size? = none }

// Finds the best chain that ends before any one of the neighbor's tremors. It's a Fenwick tree.
type Leaders { cells: List<Leader> }

fn Leaders.new(size: Size) -> Leaders { Leaders { cells: List.filled(size, Leader {}) } }

fn Leaders.offer(edit self, neighbor: Size, leader: Leader) {
  var at: Int = neighbor
  while at < @cells.size {
    if leader.score > @cells[at].score { @cells[at] = leader }
    at = at | (at + 1)
  }
}

fn Leaders.best_before(self, neighbor: Size) -> Leader {
  var best = Leader {}, at = neighbor - 1
  while at >= 0 {
    if @cells[at].score > best.score { best = @cells[at] }
    at = (at & (at + 1)) - 1
  }

  best
}
