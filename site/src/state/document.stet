// The plan that's being worked on, which is kept in the browser.
import json
import storage
import ../rules/example { example }
import ../rules/measures { flaw_in }
import ../rules/site_plan { Plan }
import ../rules/survey { survey }

live saved = storage.slot("plan", example(), from_text: read_plan)

pub live plan = @saved.value
pub live findings = survey(@plan)

// Returns none for text that isn't a plan, or that has a part which couldn't be built.
pub fn read_plan(text: Str) -> Plan? {
  found = try json.try_decode<Plan>(text)
  if flaw_in(found) is none { found } else { none }
}
