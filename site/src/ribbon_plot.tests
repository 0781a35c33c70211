import ./examples { Example }
import ./helpers/projects { unequal_project }

fn all_blips(study: Study) -> List<Blip> {
  blips(study, :station, sizes_of(study, :station), Framing { window: bounds(study), blend: 0.0 })
}

test "Listen plays only clear tremors, though it has room for more" {
  study = Study(unequal_project())
  played = loudest(all_blips(study), 150).map(blip => blip.at)
  expect played.sorted() == study.pairing.pairs.map(pair => pair.station)
}

test "a click goes to a clear tremor in a crowd of faint ones, and to a faint one elsewhere" {
  crowd = List.filled_by(101, at => Blip {
    at,
    x: F64(at) / 1000.0,
    size: 0.5,
    kind: if at == 50 { :lone } else { :faint },
  })

  expect nearest_blip(crowd, 0.055, 0.03) == 50 and nearest_blip(crowd, 0.07, 0.03) == 70
}

test "the close-up opens on a legible number of clear tremors, however many are faint" {
  study = Study(Example.keen_station.project())
  framing = Framing { window: opening_window(study), blend: 1.0 }
  shown = blips(study, :station, sizes_of(study, :station), framing)
  expect legible_count <= shown.count(blip => blip.kind != :faint) < 2 * legible_count
}
