// Decides which storm routes a shed's salt covers.
import ./amounts { Pounds, Range }

pub type Verdict =
  | covered    // there's certainly enough
  | uncertain  // there may be enough
  | short      // there certainly isn't
  | disputed   // the shed's records contradict each other

// `running_need` is for this route and those before it.
pub data Coverage { running_need: Range, verdict: Verdict }

pub type Need = Range where it.low >= 0

// Judges one shed's routes, which take its salt in the order given.
pub fn cover(needs: [Need], held: Range?) -> List<Coverage> {
  claim result.size == needs.size

  // A route is covered just when the lower bound meets the most that it and those before it need.
  claim every i in 0..needs.size {
    (result[i].verdict is :covered)
      == (held is some(salt) and needs[..i + 1].sum(need => need.high) <= salt.low)
  }

  // It's short just when the upper bound is below the least that they need.
  claim every i in 0..needs.size {
    (result[i].verdict is :short)
      == (held is some(salt) and needs[..i + 1].sum(need => need.low) > salt.high)
  }

  // If all the covered routes go out at once, the shed doesn't run out.
  claim if held is some(salt) and salt.low >= 0 { promised(needs, result, needs.size) <= salt.low }

  var coverage = List<Coverage>(), running_need = Range.exactly(0)
  for need in needs {
    running_need = running_need.plus(need)
    coverage.push(Coverage { running_need, verdict: verdict_for(running_need, held) })
  }

  coverage
}

fn verdict_for(need: Range, held: Range?) -> Verdict {
  salt = held else return :disputed
  if need.high <= salt.low { :covered } else if need.low > salt.high { :short } else { :uncertain }
}

// The most that the covered routes could use, among the first `count`.
spec fn promised(needs: [Need], coverage: [Coverage], count: Int) -> Int {
  if not (0 < count <= needs.size and count <= coverage.size) { return 0 }
  is_covered = coverage[count - 1].verdict is :covered
  promised(needs, coverage, count - 1) + if is_covered { needs[count - 1].high } else { 0 }
}
