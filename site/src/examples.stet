// The made-up winters that the page offers. They all use the default settings, so nothing of theirs
// is left behind when someone pastes real lists over one.
import ./project { Project }
import ./volcano { Recipe, Swarm, Upset }

pub table Example | title: Str {
  long_winter     | "A long winter"
  flat_battery    | "Reset to 1970"
  silent_neighbor | "The neighbor falls silent"
  keen_station    | "The station hears ten times as many"
}

pub fn Example.project(self) -> Project {
  winter = volcano.simulate_winter(Recipe { ..@recipe(), lag_seconds: 0.0 })
  Project {
    station_text: "# Made up: {@title}\n{winter.station}",
    neighbor_text: "# Made up: its neighbor\n{winter.neighbor}",
  }
}

fn Example.recipe(self) -> Recipe {
  match self {
    :long_winter => Recipe {
      seed: 7,
      days: 160.0,
      tremors_a_day: 2.2,
      swarms: [
        Swarm { on_day: 24.0, hours: 30.0, tremors: 40 },
        Swarm { on_day: 78.0, hours: 14.0, tremors: 70 },
      ],
      upsets: [
        Upset { on_day: 0.0, seconds_a_day: 2.4 },
        Upset { on_day: 42.0, seconds_a_day: 9.5 },
        Upset { on_day: 78.2, jump_seconds: -1260.0, seconds_a_day: 9.5 },
        Upset { on_day: 124.0, jump_seconds: 540.0, seconds_a_day: 6.0 },
        Upset { on_day: 128.65, jump_seconds: -310.0, seconds_a_day: 3.1 },
      ],
    }
    :flat_battery => Recipe {
      seed: 3,
      days: 90.0,
      tremors_a_day: 3.0,
      upsets: [
        Upset { on_day: 0.0, seconds_a_day: -1.8 },
        Upset { on_day: 52.0, jump_seconds: -1_765_411_000.0, seconds_a_day: -4.2 },
      ],
    }
    :silent_neighbor => Recipe {
      seed: 5,
      days: 120.0,
      tremors_a_day: 2.5,
      neighbor_outage: (48.0, 77.0),
      upsets: [
        Upset { on_day: 0.0, seconds_a_day: 0.9 },
        Upset { on_day: 60.0, jump_seconds: 37.0, seconds_a_day: -0.4 },
      ],
    }
    :keen_station => Recipe {
      seed: 0,
      days: 140.0,
      tremors_a_day: 18.0,
      neighbor_reach: 0.1,
      upsets: [
        Upset { on_day: 0.0, seconds_a_day: 1.6 },
        Upset { on_day: 85.0, jump_seconds: -180.0, seconds_a_day: 3.5 },
      ],
    }
  }
}
