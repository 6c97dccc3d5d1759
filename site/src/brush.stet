// Which streets a stroke of the brush paints.
import shading { Vec2 }
import ./city { StreetId }
import ./layout { Layout }
import ./pieces { stretch_meters }
import ./plan { Plan }

// A quick stroke has few events, so this follows the whole line between two of them.
pub fn streets_under(
  _plan: Plan,
  layout: Layout,
  from: Vec2,
  to: Vec2,
  _slack: F32,
) -> List<StreetId> {
  var streets = List<StreetId>()
  dabs = ((to - from).length() / (4 * stretch_meters)).to_int_clamped(1, 200)
  for dab in 1..=dabs {
    spot = layout.spot_at(from.mix(to, F32(dab) / F32(dabs)), 30) else continue
    site = layout.sites[spot.stretch]
    if site.piece is :along(_, _) { streets.push(site.street) }
  }

  streets
}
