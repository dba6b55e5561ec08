// The example firm, for other tests to share.
import json
import ./layout { Layout }
import ./plan { Plan }

const plan_bytes: [u8] = embed "../example/plan.json"

pub fn plan_text() -> Text { plan_bytes.utf8_lossy() }
pub fn firm() -> Layout { json.decode<Plan>(plan_bytes).layout() }
