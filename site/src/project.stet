// Everything that the technician has entered. It's what is saved, and what Undo brings back.
import json { Json }
import ./floors { Floor }
import ./pairing { Pair, Pairing, Rulings }
import ./settings { Settings }
import ./steps { Step }
import ./stretches { Evidence }
import ./tremors { Tremor }

pub table Side | title: Str {
  station      | "Station to correct"
  neighbor     | "Trusted neighbor"
}

// Names a tremor by its stamp, so that the name outlasts edits to the lines round it. `repeat`
// counts the earlier tremors that have the same stamp.
pub data Tag { stamp: Int, repeat: Int }

pub fn tag_at(tremors: [Tremor], at: Size) -> Tag {
  claim result.find_in(tremors) == at

  stamp = tremors[at].stamp
  Tag { stamp, repeat: tremors[..at].count(tremor => tremor.stamp == stamp) }
}

pub fn Tag.find_in(self, tremors: [Tremor]) -> Size? {
  claim if result is some(at) { at < tremors.size and tremors[at].stamp == @stamp }
  claim if 0 <= @repeat < tremors.count(tremor => tremor.stamp == @stamp) { result is not none }
  claim every at, it in tremors {
    (result == at)
      == (it.stamp == @stamp and tremors[..at].count(tremor => tremor.stamp == @stamp) == @repeat)
  }

  var repeat = 0
  for at, tremor in tremors {
    if tremor.stamp != @stamp { continue }
    if repeat == @repeat { return at }
    repeat += 1
  }

  none
}

// A pair, by the tags of its tremors.
pub data Mark { station: Tag, neighbor: Tag }

pub fn Mark.of(pair: Pair, evidence: Evidence) -> Mark {
  // What's pinned is the two tremors that were chosen, even among others with the same stamps.
  claim result.find_in(evidence) == pair

  Mark {
    station: tag_at(evidence.station, pair.station),
    neighbor: tag_at(evidence.neighbor, pair.neighbor),
  }
}

pub fn Mark.find_in(self, evidence: Evidence) -> Pair? {
  Pair {
    station: try @station.find_in(evidence.station),
    neighbor: try @neighbor.find_in(evidence.neighbor),
  }
}

pub data Project is Json {
  station_text: Text = "",
  neighbor_text: Text = "",
  settings: Settings = Settings {},
  pins: List<Mark> = [],
  bars: List<Mark> = [],
  station_floor: Floor = :automatic,
  neighbor_floor: Floor = :automatic,
  // It isn't among the settings, so that the matching and the fit never see it.
  step: Step = :thousandth,
}

pub fn Project.text(self, side: Side) -> edit Text {
  match side {
    :station => @station_text
    :neighbor => @neighbor_text
  }
}

pub fn Project.floor(self, side: Side) -> edit Floor {
  match side {
    :station => @station_floor
    :neighbor => @neighbor_floor
  }
}

// Each ruling replaces any other on the same pair, and changes nothing else. The order of the pins
// matters, since the older of two that clash is the one that holds.
pub fn Project.pin(edit self, mark: Mark) {
  claim @pins == without(old @pins, mark) + [mark] and @bars == without(old @bars, mark)
  claim identical(self, Project { ..old self, pins: @pins, bars: @bars })
  claim every pin in old @pins { @pins.has(pin) }

  @forget(mark)
  @pins.push(mark)
}

// Says that two tremors aren't the same one.
pub fn Project.bar(edit self, mark: Mark) {
  claim @pins == without(old @pins, mark) and @bars == without(old @bars, mark) + [mark]
  claim identical(self, Project { ..old self, pins: @pins, bars: @bars })
  claim every pin in old @pins { pin == mark or @pins.has(pin) }

  @forget(mark)
  @bars.push(mark)
}

// Leaves a pair to the matching again.
pub fn Project.forget(edit self, mark: Mark) {
  claim @pins == without(old @pins, mark) and @bars == without(old @bars, mark)
  claim identical(self, Project { ..old self, pins: @pins, bars: @bars })
  claim every pin in old @pins { pin == mark or @pins.has(pin) }

  @pins.retain(other => other != mark)
  @bars.retain(other => other != mark)
}

pub spec fn without(marks: [Mark], unwanted: Mark) -> [Mark] {
  marks.filter(mark => mark != unwanted)
}

// Finds the pins and bars in the lists as they are now. An edit to a list can strand a pin, by
// taking away one of its tremors or by making it clash with an older pin.
pub fn Project.rulings(self, evidence: Evidence) -> Rulings {
  claim every mark in @pins {
    if mark.find_in(evidence) is some(pair) {
      result.pins.pairs.has(pair) or any pin in result.pins.pairs { pair.clashes_with(pin) }
    }
  }

  claim every pin in result.pins.pairs {
    any mark in @pins { mark.find_in(evidence) == pin }
  }

  // Only an older pin can strand one whose tremors are listed, so a new pin never displaces one.
  claim every at, mark in @pins {
    if mark.find_in(evidence) is some(pair) {
      result.pins.pairs.has(pair) or clashes_with_any(pair, @pins[..at], evidence)
    }
  }

  claim every pair: Pair {
    result.bars.has(pair) == any mark in @bars { mark.find_in(evidence) == pair }
  }

  var pins = Pairing()
  for mark in @pins {
    if mark.find_in(evidence) is some(pair) { pins.add(pair) }
  }

  Rulings { pins, bars: Set.of(@bars.filter_map(mark => mark.find_in(evidence))) }
}

pub spec fn clashes_with_any(pair: Pair, marks: [Mark], evidence: Evidence) -> Bool {
  any mark in marks {
    mark.find_in(evidence) is some(other) and pair.clashes_with(other)
  }
}

// A stranded pin stays in the project, and holds again if the list is put back.
pub fn Project.stranded_pins(self, evidence: Evidence) -> List<Mark> {
  // No pin is ignored without a word.
  claim every mark in @pins {
    result.has(mark)
      != (mark.find_in(evidence) is some(pair) and @rulings(evidence).pins.pairs.has(pair))
  }

  pins = @rulings(evidence).pins
  @pins.filter(mark => not (mark.find_in(evidence) is some(pair) and pins.has(pair)))
}
