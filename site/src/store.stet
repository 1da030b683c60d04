// The saved project.
import storage
import ./rules/paperwork
import ./rules/plan { Plan }
import ./rules/project
import ./rules/sample

live slot = storage.slot("rack", sample.basement(), from_text: project.from_json)

pub live saved = @slot.value
pub live planned = Plan.of(@saved)
pub live entries = paperwork.entries(@planned, @saved.system)
