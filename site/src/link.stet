// A link has a made night in its fragment, which the browser sends to no server.
import ./code
import ./plan { Plan }

const prefix = "night="

pub fn fragment_for(plan: Plan) -> Text { prefix + code.encode(plan) }

pub fn plan_in(fragment: Str) -> Plan? { code.decode(try fragment.strip_prefix(prefix)) }

// Nothing calls this. It states that a link gives exactly the night that it was made from.
pub fn gives_its_night(plan: Plan) -> Bool {
  claim result

  plan_in(fragment_for(plan)) == plan
}
