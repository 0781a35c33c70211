import ./stamps { day, hour }

fn line_of(readings: [Reading], settings: Settings) -> Line {
  var tally = Tally(settings)
  for reading in readings { tally.add(reading) }
  tally.line()
}

// Least squares as a textbook has it, in two passes, with the limit on drift as a prior.
fn plain_line(readings: [Reading], settings: Settings) -> Line {
  count = F64(readings.size)
  middle = Reading {
    stamp: readings.sum(it => it.stamp) / count,
    error: readings.sum(it => it.error) / count,
  }

  spread = settings.spread * 1000.0
  steepest = settings.most_drift_a_day / 86_400.0
  leverage = readings.sum(it => (it.stamp - middle.stamp).powi(2)) + (spread / steepest).powi(2)
  products = readings.sum(it => (it.stamp - middle.stamp) * (it.error - middle.error))
  slope = (products / leverage).clamp(-steepest, steepest)
  leftover =
    readings.sum(it => (it.error - middle.error - slope * (it.stamp - middle.stamp)).powi(2))
  noise = max(spread / 2.0, (leftover / max(1.0, count - 2.0)).sqrt())
  Line {
    middle,
    slope,
    middle_margin: 2.0 * noise / count.sqrt(),
    slope_margin: 2.0 * noise / leverage.sqrt(),
  }
}

test "a line is that of plain least squares, however far off some readings are" (
  hours_and_errors: List<(u8, i16)>,
  settings: Settings,
) {
  var readings = [Reading { stamp: F64(20_000 * day), error: 0.0 }].list()
  for (hours, error) in hours_and_errors {
    stamp = readings[readings.size - 1].stamp + F64(Int(hours) * hour)
    readings.push(Reading { stamp, error: F64(error) })
  }

  (found, plain) = (line_of(readings, settings), plain_line(readings, settings))
  for reading in readings {
    expect found.error_at(reading.stamp).is_near(plain.error_at(reading.stamp), 0.01)
    expect found.margin_at(reading.stamp).is_near(plain.margin_at(reading.stamp), 0.01)
  }
}

test "the stamp at a true time is the one that's corrected to it" {
  line = Line {
    middle: Reading { stamp: 5000.0, error: 300.0 },
    slope: 0.01,
    middle_margin: 1.0,
    slope_margin: 0.0,
  }

  expect line.true_time(7000.0).is_near(6680.0, 1e-6)
    and line.stamp_at(6680.0).is_near(7000.0, 1e-6)
}
