// What comes of a project, in forms that are short to compare.
import ./fixtures { edited }
import ./paperwork
import ./plan { Plan }
import ./project { Project }
import ./search { Search }
import ./wording { Step }
import ./work

// The best plan of a search that's run to its end.
pub fn searched(saved: Project, seed: Int = 1, steps: Size = 600, is_gentle: Bool = false) -> Plan {
  var search = Search(saved, seed, steps, is_gentle: is_gentle)
  while not search.is_done() { search.step() }
  search.best_plan()
}

// The project once that plan is saved.
pub fn proposed(
  saved: Project,
  seed: Int = 1,
  steps: Size = 600,
  is_gentle: Bool = false,
) -> Project {
  best = searched(saved, seed: seed, steps: steps, is_gentle: is_gentle)
  edited(saved, [:arrange(best.placements())])
}

// The watts on each circuit.
pub fn loads(saved: Project) -> List<Int> {
  supplied = Plan.of(saved).power
  supplied.circuits.map(it => supplied.circuit_load(it.id))
}

pub fn warned(saved: Project) -> List<Text> { wording.warnings(Plan.of(saved), saved) }

// A warning's first sentence says what's wrong, and the rest says why.
pub fn first_sentences(warnings: [Text]) -> List<Text> { warnings.map(it => Text(it.cut('.').0)) }

// The work to do.
pub fn steps(saved: Project) -> List<Step> {
  (planned, record) = (Plan.of(saved), saved.built else panic("nothing is built"))
  listed = paperwork.entries(planned, saved.system, record)
  wording.steps(work.left_to_do(record, saved.devices, planned, listed), record, saved)
}

pub fn tasks(saved: Project) -> List<Text> { steps(saved).map(it => it.task) }
