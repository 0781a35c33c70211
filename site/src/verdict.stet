// How two chosen tremors stand to each other, and what pinning them would do.
import ./pairing { Pair, Rulings }
import ./stretches { Stretch }
import ./study { Study }
import ./words

// Two tremors are `blocked` if the pair that they'd make clashes with that pin.
pub type Verdict = pinned | matched | barred | blocked(pin: Pair) | strangers

// `rulings` may be newer than the study's, for the moment that it takes to match again.
pub fn judge(pair: Pair, rulings: Rulings, study: Study) -> Verdict {
  // The page offers to pin two tremors only if that would displace no pin.
  claim if result.can_be_pinned() {
    every pin in rulings.pins.pairs { not pair.clashes_with(pin) }
  }

  claim if every pin in rulings.pins.pairs { not pair.clashes_with(pin) } { result.can_be_pinned() }

  // The same button unpins a pair that's pinned, and "Not a pair" would forget its pin.
  claim (result is :pinned) == rulings.pins.pairs.has(pair)

  if rulings.pins.has(pair) { return :pinned }
  if rulings.pins.pairs.first_where(pin => pair.clashes_with(pin)) is some(pin) {
    return :blocked(pin)
  }

  if rulings.bars.has(pair) { return :barred }
  if study.pairing.has(pair) { :matched } else { :strangers }
}

pub fn Verdict.can_be_pinned(self) -> Bool { self is :matched | :barred | :strangers }

pub fn Verdict.explain(self, pair: Pair, study: Study) -> Text {
  match self {
    :pinned => "Pinned. {how_it_fits(pair, study)}"
    :matched => "Paired by the matching. {how_it_fits(pair, study)}"
    :barred => "You've said that these aren't the same tremor."
    :blocked(pin) if pin.station == pair.station or pin.neighbor == pair.neighbor =>
      "One of these is pinned to another, and a tremor can have only one partner."
    :blocked(_) => "These are on opposite sides of a pin, so pairing them would change the order."
    :strangers => what_pinning_would_do(pair, study)
  }
}

fn how_it_fits(pair: Pair, study: Study) -> Text {
  stretch = study.stretches.first_where(it => it.pairs.has(pair)) else return ""
  if stretch.pairs.size == 1 { return "No other pair agrees with it." }
  "It's {words.duration(stretch.line.miss(study.evidence.reading(pair)))} from the fit."
}

fn what_pinning_would_do(pair: Pair, study: Study) -> Text {
  error = words.signed(study.evidence.reading(pair).error)
  if study.corrections.is_empty() { return "Pinning these puts the clock at {error}." }
  fitted =
    words.signed(F64(study.evidence.station[pair.station].stamp - study.time_of(pair.station)))
  lost = study.pairing.pairs.count(other => pair.clashes_with(other))
  cost = if lost == 0 { "" } else { ", and undoes {lost.with_noun("pair", "pairs")}" }
  "The fit puts the clock at {fitted}. Pinning these makes that {error}{cost}."
}
