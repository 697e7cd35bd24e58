// What someone typed, among the app's own words. A field or a whole paragraph of it says
// `dir="auto"` instead.
import ../../share/direction
import ../../src/testimony { ShownReport }

// It runs in the direction of its own first letter, and leaves the words around it in order.
pub view Isolated(text: Str) { <bdi>{direction.contained(text)}</bdi> }

pub view SightingName(report: ShownReport) {
  <Isolated text={report.witness}/>"'s sighting at "<Isolated text={report.site_name}/>
}
