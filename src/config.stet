// Reads the plan file, which has the plan itself and says how to reach each system.
import format
import json { Json }
import settings
import system { Setting }
import time { Seconds }
import web
import ./layout { Layout, Name }
import ./plan { Plan, bad, distinct_positions }
import ./systems { System }

pub type Wait = Seconds where it > 0s, "has to be more than 0"

pub data PlanFile { systems: List<Contact>, poll_seconds: Wait = 5s, plan: format.Flat<Plan> }

pub data Contact {
  name: Name,
  url: Setting,
  cutoff_seconds: Wait,
  timeout_seconds: Wait = 30s,
  ignore: List<Text> = [],
}

pub PlanFile is Json

pub data Config { plan: Plan, layout: Layout, systems: List<System>, poll: Duration }

pub fn PlanFile.check(self) -> Config {
  plan = @plan.value
  layout = plan.layout()

  declared = distinct_positions(@systems.map(contact => contact.name))
  if layout.figures.first_where(figure => not declared.has(figure.system)) is some(figure) {
    fail bad("{figure.name} comes from {figure.system}, which isn't a declared system")
  }

  systems = @systems.map(contact => contact.connect())
  for figure in layout.figures {
    if systems[declared[figure.system]].ignored.has(figure.name) {
      fail bad("{figure.name} from {figure.system} is both taken and ignored")
    }
  }

  Config { plan, layout, systems, poll: @poll_seconds }
}

fn Contact.connect(self) -> System {
  bad_url = bad("the url of {@name} isn't a plain http or https address")
  site = web.site(settings.parse_url(@url) else fail bad_url) catch _ { fail bad_url }
  System {
    name: @name,
    api: web.Client { site, timeout: @timeout_seconds },
    cutoff: @cutoff_seconds,
    ignored: Set.of(@ignore),
  }
}
