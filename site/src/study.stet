// Everything that's worked out from a project. The page draws and exports only this, so the rules
// are claimed here once more, of the whole.
import ./catalog { Catalog }
import ./correction { Correction }
import ./fit { Fit }
import ./jumps
import ./overlaps
import ./pairing { Pairing, Rulings }
import ./project { Project, Side }
import ./rounding
import ./sieve { Sieve }
import ./sifting { Sifting }
import ./splits
import ./standings
import ./steps { Step }
import ./stretches { Evidence, Stretch }
import ./tremors { Tremor, is_in_order_of_lines }

pub type Study {
  pub readonly project: Project,
  pub readonly station: Catalog,
  pub readonly neighbor: Catalog,
  pub readonly evidence: Evidence,
  pub readonly rulings: Rulings,
  pub readonly station_sieve: Sieve,
  pub readonly neighbor_sieve: Sieve,
  // Its type says that each tremor has at most one partner.
  pub readonly pairing: Pairing,
  pub readonly stretches: List<Stretch>,
  // The times to the millisecond. The charts and the warnings go by these, whatever the step.
  pub readonly unrounded: List<Correction>,
  // The times as they're given, in whole steps.
  pub readonly corrections: List<Correction>,
}
  // Every pin is a pair, and every pair is in the fit.
  claim every pin in @rulings.pins.pairs { @pairing.pairs.has(pin) }
  claim @stretches.flat_map(stretch => stretch.pairs) == @pairing.pairs
  claim every stretch in @stretches { stretches.is_fitted_to_all(stretch, @evidence) }
  // A pair that's been ruled out is never made.
  claim every pair in @pairing.pairs {
    @rulings.pins.pairs.has(pair) or not @rulings.bars.has(pair)
  }
  // A tremor is faint exactly if it's below the floor in force and isn't pinned, and that floor is
  // the one that was set.
  claim @station_sieve.sorts(@evidence.station, @rulings.pins.pairs.map(pin => pin.station))
  claim @neighbor_sieve.sorts(@evidence.neighbor, @rulings.pins.pairs.map(pin => pin.neighbor))
  claim sifting.obeys(@station_sieve, @project.station_floor)
  claim sifting.obeys(@neighbor_sieve, @project.neighbor_floor)
  // The pairs come from the matched tremors alone, so no faint one has a partner.
  claim identical(@pairing, sieve.find_pairs(@evidence, @rulings, @station_sieve, @neighbor_sieve))
  claim every pair in @pairing.pairs {
    @station_sieve.is_faint.get(pair.station) == false
      and @neighbor_sieve.is_faint.get(pair.neighbor) == false
  }
  // Once there's a fit, every tremor has a corrected time, and those are in the recorded order.
  claim @corrections.size == if @stretches.is_empty() { 0 } else { @evidence.station.size }
  claim every later in 0..@corrections.size {
    every earlier in 0..later { @corrections[earlier].time < @corrections[later].time }
  }
  claim @unrounded.size == @corrections.size
  claim every later in 0..@unrounded.size {
    every earlier in 0..later { @unrounded[earlier].time < @unrounded[later].time }
  }
  // Each is in whole steps. It's the nearest, unless the order needs another.
  claim every at, it in @corrections { rounding.is_given_for(it, @unrounded[at], @project.step) }
  claim if rounding.are_steps_apart(@unrounded, @project.step) {
    every at, it in @corrections { @project.step.is_nearest(it.time, @unrounded[at].time) }
  }
  claim if rounding.do_pairs_leave_room(@unrounded, @project.step, @pairing) {
    every at, it in @corrections {
      if @pairing.has_partner(at) { @project.step.is_nearest(it.time, @unrounded[at].time) }
    }
  }
  // No step makes a time look surer than it is, and the finest changes nothing.
  claim every at, it in @corrections { it.estimate().takes_in(@unrounded[at].estimate()) }
  claim if @project.step == :thousandth { @corrections == @unrounded }
  // The recorded order is that of the station's lines, unless the page says that it isn't.
  claim identical(@evidence.station, @station.tremors) and catalog.is_arranged_as_it_says(@station)
  // Whatever its stamps are, the list is never shuffled unless the technician has asked for that.
  claim @project.settings.may_sort
    or is_in_order_of_lines(@evidence.station)
    or catalog.is_from_last_line(@evidence.station)
  // No time is verified unless it's within a stretch that has enough pairs.
  claim every at, it in @corrections {
    if it.standing == :verified {
      standings.is_supported(at, @stretches, @evidence.settings.fewest_pairs)
    }
  }
  // Nor is any time verified in a stretch that has too few.
  claim every stretch in @stretches {
    every at, it in @corrections {
      if stretch.spans(at) and stretch.pairs.size < @evidence.settings.fewest_pairs {
        it.standing != :verified
      }
    }
  }
  // Nor is any that's next to a jump.
  claim every at, it in @corrections {
    if jumps.is_next_to_jump(at, @fit()) { it.standing != :verified }
  }
  // Nor is any with no partner that could be from either side of a jump back, and its uncertainty
  // allows for both sides.
  claim every next in 1..@stretches.size {
    (before, after) = (@stretches[next - 1], @stretches[next])
    every at, it in @corrections {
      if overlaps.is_in_overlap(at, before, after, @evidence) and not @pairing.has_partner(at) {
        it.standing != :verified
          and overlaps.allows_for_overlap(it.estimate(), at, before, after, @evidence)
      }
    }
  }
  // Within a stretch, each time comes from its line, and is verified unless there's a reason.
  claim every stretch in @stretches {
    every at, it in @unrounded {
      if stretch.spans(at) { it.follows(stretch, at, @fit()) }
    }
  }
  // Between two stretches, an uncertainty allows for either line.
  claim every next in 1..@stretches.size {
    every at, it in @corrections {
      if @stretches[next - 1].last().station < at < @stretches[next].first().station {
        splits.allows_for_both(it.estimate(), at, @stretches[next - 1], @stretches[next], @evidence)
      }
    }
  }

spec fn Study.fit(self) -> Fit {
  Fit {
    stretches: @stretches,
    pairing: @pairing,
    pins: @rulings.pins,
    sieve: @station_sieve,
    evidence: @evidence,
  }
}

pub fn Study.new(project: Project) -> Study {
  claim identical(result.project, project)
  claim result.evidence.settings == project.settings
  claim identical(
    result.station,
    catalog.read_station(project.station_text, may_sort: project.settings.may_sort),
  )
  claim identical(result.evidence.neighbor, catalog.read_neighbor(project.neighbor_text).tremors)
  claim identical(result.rulings, project.rulings(result.evidence))

  // A pin whose tremors are listed is a pair, unless it clashes with another pin.
  claim every mark in project.pins {
    if mark.find_in(result.evidence) is some(pair) {
      result.pairing.pairs.has(pair)
        or any pin in result.rulings.pins.pairs { pair.clashes_with(pin) }
    }
  }

  claim every pin in result.rulings.pins.pairs {
    any mark in project.pins { mark.find_in(result.evidence) == pin }
  }

  station = catalog.read_station(project.station_text, may_sort: project.settings.may_sort)
  neighbor = catalog.read_neighbor(project.neighbor_text)
  evidence = Evidence {
    station: station.tremors,
    neighbor: neighbor.tremors,
    settings: project.settings,
  }

  rulings = project.rulings(evidence)
  Sifting { station: station_sieve, neighbor: neighbor_sieve, pairing } =
    sifting.sift(evidence, rulings, project.station_floor, project.neighbor_floor)
  fitted = stretches.fit(pairing, evidence)
  unrounded = correction.correct(Fit {
    stretches: fitted,
    pairing,
    pins: rulings.pins,
    sieve: station_sieve,
    evidence,
  })

  corrections = rounding.to_steps(unrounded, project.step, pairing)
  Study {
    project,
    station,
    neighbor,
    evidence,
    rulings,
    station_sieve,
    neighbor_sieve,
    pairing,
    stretches: fitted,
    unrounded,
    corrections,
  }
}

// Whatever the step, the pairs, the stretches and the unrounded times are the same.
pub proof fn step_has_no_say(project: Project, step: Step) {
  claim if Study(project) returns one {
    if Study(Project { ..project, step }) returns other { one.has_same_fit(other) }
  }
}

pub spec fn Study.has_same_fit(self, other: Study) -> Bool {
  identical(@evidence, other.evidence)
    and identical(@station_sieve, other.station_sieve)
    and identical(@neighbor_sieve, other.neighbor_sieve)
    and identical(@pairing, other.pairing)
    and identical(@stretches, other.stretches)
    and identical(@unrounded, other.unrounded)
}

pub fn Study.tremors(self, side: Side) -> [Tremor] {
  match side {
    :station => @evidence.station
    :neighbor => @evidence.neighbor
  }
}

pub fn Study.sieve(self, side: Side) -> read Sieve {
  match side {
    :station => @station_sieve
    :neighbor => @neighbor_sieve
  }
}

pub fn Study.is_faint(self, side: Side, at: Size) -> Bool { @sieve(side).is_faint[at] }

// Returns the position of a tremor's partner in the other list.
pub fn Study.partner_of(self, side: Side, at: Size) -> Size? {
  claim every pair in @pairing.pairs {
    if side == :station {
      (pair.station == at) == (result == pair.neighbor)
    } else {
      (pair.neighbor == at) == (result == pair.station)
    }
  }

  claim if result is some(partner) {
    any pair in @pairing.pairs {
      partner == if side == :station { pair.neighbor } else { pair.station }
    }
  }

  match side {
    :station => @pairing.partner_of_station(at)
    :neighbor => @pairing.partner_of_neighbor(at)
  }
}

pub fn Study.is_pinned(self, side: Side, at: Size) -> Bool {
  claim result == any pin in @rulings.pins.pairs {
    at == if side == :station { pin.station } else { pin.neighbor }
  }

  match side {
    :station => @rulings.pins.partner_of_station(at) is not none
    :neighbor => @rulings.pins.partner_of_neighbor(at) is not none
  }
}

pub fn Study.has_both_lists(self) -> Bool {
  not @evidence.station.is_empty() and not @evidence.neighbor.is_empty()
}

pub fn Study.verified_count(self) -> Int { @corrections.count(it => it.standing == :verified) }

// Returns the median uncertainty of the verified times.
pub fn Study.typical_uncertainty(self) -> Int? {
  claim (result is none) == (@verified_count() == 0)
  claim if result is some(typical) {
    any it in @corrections { it.standing == :verified and it.uncertainty == typical }
  }

  sorted = @corrections.filter(it => it.standing == :verified).map(it => it.uncertainty).sorted()
  sorted.get(sorted.size / 2)
}

// Returns the best time that there is for one of the station's tremors.
pub fn Study.time_of(self, station: Size) -> Int {
  if @unrounded.is_empty() { @evidence.station[station].stamp } else { @unrounded[station].time }
}
