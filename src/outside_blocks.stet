// Finds the returns that are missing where the other source has none either. No block shows these.
import ./coverage { Coverage }
import ./gaps { Gap }
import ./inputs { Inputs }

pub fn find(inputs: Inputs) -> List<Gap> {
  coverage = Coverage.new(inputs.returns)
  var found = List<Gap>()
  for patch in inputs.patches {
    for cell in coverage.cells(patch) {
      if cell.registry is :counted(_) or cell.health is :counted(_) { continue }
      for cover in [cell.registry, cell.health] {
        if cover is :no_return(area) {
          found.push(Gap { cause: :no_return(area), period: cell.period })
        }
      }
    }
  }

  gaps.merged(found)
}
