// Which blocks a stroke of the brush paints.
import shading { Vec2 }
import ./city { Junction, BlockId }
import ./layout { Layout }
import ./pieces { steps_in, stretch_meters }
import ./plan { Plan }
import ./ribbon

// The brush paints the block whose middle is nearest, if it's within `slack` meters of the curb.
// A quick stroke has few events, so this follows the whole line between two of them.
pub fn blocks_under(plan: Plan, layout: Layout, from: Vec2, to: Vec2, slack: F32) -> List<BlockId> {
  var blocks = List<BlockId>()
  dabs = ((to - from).length() / stretch_meters).to_int_clamped(1, 500)
  for dab in 1..=dabs {
    place = from.mix(to, F32(dab) / F32(dabs))
    site = layout.sites.min_by(it => (it.at - place).length()) else panic("a track has stretches")
    :along(block, step) = site.piece else continue
    curb = F32(plan.widths[block]) * ribbon.widening / 2
    if (site.at - place).length() > curb + slack or is_in_fork(plan, block, step) { continue }
    blocks.push(block)
  }

  blocks
}

// Where the races merge, part or cross, each is drawn over as much as a third of the other's
// block. A stroke that's only passing through mustn't paint that.
fn is_in_fork(plan: Plan, block: BlockId, step: Int) -> Bool {
  (3 * step <= steps_in(block) and is_fork(plan, city.blocks[block].from))
    or (3 * step >= 2 * steps_in(block) and is_fork(plan, city.blocks[block].to))
}

fn is_fork(plan: Plan, junction: Junction) -> Bool {
  long = plan.blocks(:long).filter(block => junction.exits().has(block))
  short = plan.blocks(:short).filter(block => junction.exits().has(block))
  not long.is_empty() and not short.is_empty() and long != short
}
