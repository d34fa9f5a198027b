// Runs, and the complete grids that the new lab accepts.

pub table Axis | field: Str {
  device       | "devices"
  system       | "systems"
  language     | "languages"
  orientation  | "orientations"
}

pub data Run { device: Text, system: Text, language: Text, orientation: Text }

pub fn Run.value(self, axis: Axis) -> Str {
  match axis {
    :device => @device
    :system => @system
    :language => @language
    :orientation => @orientation
  }
}

// Every listed value runs with every other.
pub data Grid {
  devices: Set<Text>,
  systems: Set<Text>,
  languages: Set<Text>,
  orientations: Set<Text>,
}

pub fn Grid.values(self, axis: Axis) -> read Set<Text> {
  match axis {
    :device => @devices
    :system => @systems
    :language => @languages
    :orientation => @orientations
  }
}

pub fn Grid.has(self, run: Run) -> Bool {
  claim result == every axis: Axis { @values(axis).has(run.value(axis)) }

  @devices.has(run.device)
    and @systems.has(run.system)
    and @languages.has(run.language)
    and @orientations.has(run.orientation)
}

pub fn Grid.size(self) -> Int {
  claim result >= 0

  @devices.size * @systems.size * @languages.size * @orientations.size
}

pub fn Grid.runs(self) -> Set<Run> {
  claim every run: Run { result.has(run) == @has(run) }

  var runs = Set<Run>()
  for device in @devices {
    invariant every run: Run { runs.has(run) == (@has(run) and not _rest.has(run.device)) }

    spec before_device = runs
    for system in @systems {
      invariant every run: Run {
        runs.has(run)
          == (before_device.has(run)
            or (@has(run) and run.device == device and not _rest.has(run.system)))
      }

      spec before_system = runs
      for language in @languages {
        invariant every run: Run {
          runs.has(run)
            == (before_system.has(run)
              or (@has(run)
                and run.device == device
                and run.system == system
                and not _rest.has(run.language)))
        }

        spec before_language = runs
        for orientation in @orientations {
          invariant every run: Run {
            runs.has(run)
              == (before_language.has(run)
                or (@has(run)
                  and run.device == device
                  and run.system == system
                  and run.language == language
                  and not _rest.has(run.orientation)))
          }

          runs.put(Run { device, system, language, orientation })
        }
      }
    }
  }

  runs
}
