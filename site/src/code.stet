// A plan written as one word, for links and storage. People keep links, so the form can't change.
import codec
import crc
import json { Json }
import ./bed { Bed, Pair }
import ./plan { Plan }
import ./position { Position }
import ./stripe { Stripe }

data Written { title: Text, bed: Bed, columns: Pair, toddler: Int?, stripes: [WrittenStripe; 3] }
Written is Json { is_saved = true }

// The edges, the folds, and Ada's and Otto's wraps.
type WrittenStripe = (Int, Int, List<Int>, Int, Int)

const checksum_size = 4

pub fn encode(plan: Plan) -> Text {
  text = json.encode(written(plan))
  var bytes = List<u8>()
  bytes.put_be32(crc.crc32(0, text))
  bytes.extend(text)
  codec.base64_url(bytes)
}

// Returns none unless this is just what `encode` gives for some plan, which may still be unfit.
pub fn decode(code: Str) -> Plan? {
  claim if result is some(plan) { encode(plan) == code }

  bytes = try codec.from_base64(code)
  if bytes.size < checksum_size { return none }
  plan = try plan_from(try json.try_decode<Written>(try bytes[checksum_size..].utf8()))

  // This tests the checksum, and leaves each plan only one spelling.
  if encode(plan) == code { plan } else { none }
}

fn written(plan: Plan) -> Written {
  claim plan_from(result) == plan

  Position { columns, toddler, stripes: [chest, knees, toes] } = plan.start
  stripes = [written_stripe(chest), written_stripe(knees), written_stripe(toes)]
  Written { title: plan.title, bed: plan.bed, columns, toddler, stripes }
}

fn plan_from(parts: Written) -> Plan? {
  Written { title, bed, columns, toddler, stripes: [chest, knees, toes] } = parts
  stripes = [try stripe_from(chest), try stripe_from(knees), try stripe_from(toes)]
  Plan { title, bed, start: Position { columns, stripes, toddler } }
}

fn written_stripe(stripe: Stripe) -> WrittenStripe {
  claim stripe_from(result) == stripe

  (stripe.left, stripe.right, stripe.folds, stripe.wraps.ada, stripe.wraps.otto)
}

fn stripe_from(parts: WrittenStripe) -> Stripe? {
  (left, right, folds, ada, otto) = parts
  Stripe.laid(left, right, folds, Pair { ada, otto })
}
