import ./helpers/parts { pinning }
import ./standings { Standing }

fn sure(time: Int, uncertainty: Int) -> Correction {
  Correction { time, uncertainty, standing: :verified }
}

fn out_of_order(time: Int, uncertainty: Int) -> Correction {
  Correction { time, uncertainty, standing: :out_of_order }
}

fn in_seconds(unrounded: [Correction], paired: [Size] = []) -> List<Correction> {
  to_steps(unrounded, :second, pinning(paired.map(at => (at, at))).pins)
}

expect in_seconds([]) == []

test "rounding alone changes no standing, even if it's by more than the uncertainty" {
  for standing in Standing.all {
    expect in_seconds([Correction { time: 3500, uncertainty: 343, standing }])
      == [Correction { time: 4000, uncertainty: 843, standing }]
  }
}

test "of two tremors in one step, the later moves on, and no other time does" {
  expect in_seconds([sure(10_100, 600), sure(10_400, 600), sure(12_200, 600)])
    == [sure(10_000, 700), sure(11_000, 1200), sure(12_000, 800)]
}

test "a time that's moved off its nearest step by more than its uncertainty is out of order" {
  expect in_seconds([sure(10_100, 600), sure(10_399, 600)])[1] == out_of_order(11_000, 1201)
}

test "an unpaired tremor gives way to a paired one, on either side" {
  close = [sure(9600, 700), sure(9900, 700), sure(10_400, 700)]
  expect in_seconds(close, paired: [1]) == [sure(9000, 1300), sure(10_000, 800), sure(11_000, 1300)]
}

test "pairs with no room between them are pushed along" {
  close = [sure(10_000, 500), sure(10_300, 500), sure(11_000, 500), sure(14_000, 500)]
  expect in_seconds(close, paired: [0, 2, 3]) == [
    sure(10_000, 500), out_of_order(11_000, 1200), out_of_order(12_000, 1500), sure(14_000, 500),
  ]
}
