// What becomes of a wanted run at the new lab.
import ./grid { Run }

// Why a run was lost.
pub type Loss = no_match | no_system | all_excluded | stand_ins_excluded

// What became of a wanted run. `moved` holds the name of the substitute. A run that's `changed` is
// performed on a stand-in for its system, by its own phone or a substitute.
pub type Outcome = kept | moved(Text) | changed(device: Text, system: Text) | lost(Loss)

// Every wanted run of a matrix, in the order that it lists them.
pub type Outcomes = Map<Run, Outcome>

// The run that the lab performs for this wanted run, if there is one.
pub fn Outcome.performed(self, wanted: Run) -> Run? {
  match self {
    :kept => wanted
    :moved(device) => Run { ..wanted, device }
    :changed(device, system) => Run { ..wanted, device, system }
    :lost(_) => none
  }
}

pub fn performed_runs(outcomes: Outcomes) -> Set<Run> {
  claim every run: Run {
    result.has(run) == any wanted, outcome in outcomes { outcome.performed(wanted) == run }
  }

  Set.of(outcomes.filter_map((wanted, outcome) => outcome.performed(wanted)))
}
