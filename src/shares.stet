// Shares a whole mass among weights, without losing a unit.
import ./units { Mass, max_distance }

// Divides a total in proportion to the weights. It rounds the running total and not each share, so
// the errors don't pile up.
internal fn share_out(total: Mass, weights: [F64]) -> List<Mass> {
  proved require weights.size <= max_distance
  proved require every weight in weights { 0.0 <= weight <= 7e24 }
  proved require any weight in weights { weight >= 1.0 }
  claim result.size == weights.size and result.sum() == total

  so_far = running_totals(weights)
  whole = so_far[so_far.size - 1]
  var shares = List<Mass>(), given = 0
  for at in 0..weights.size - 1 {
    invariant shares.size == at and shares.sum() == given and 0 <= given <= total
    invariant given == if at == 0 { 0 } else { portion(total, so_far[at - 1] / whole) }

    due = portion(total, so_far[at] / whole)
    prove if at > 0 { given <= due } by {
      portion_grows(total, so_far[at - 1] / whole, so_far[at] / whole)
    }

    shares.push(due - given)
    given = due
  }

  shares.push(total - given)
  shares
}

fn running_totals(weights: [F64]) -> List<F64> {
  proved require weights.size <= max_distance
  proved require every weight in weights { 0.0 <= weight <= 7e24 }
  claim result.size == weights.size
  claim every i, total in result {
    weights[i] <= total <= 1e38 and every j in 0..i { result[j] <= total }
  }

  var totals = List<F64>(), sum = 0.0
  for at, weight in weights {
    invariant totals.size == at and 0.0 <= sum <= F64(at) * 1e25
    invariant every i, total in totals {
      weights[i] <= total <= sum and every j in 0..i { totals[j] <= total }
    }

    sum += weight
    totals.push(sum)
  }

  totals
}

// The nearest whole number to this fraction of the total.
fn portion(total: Mass, fraction: F64) -> Mass {
  proved require 0.0 <= fraction <= 1.0
  claim result <= total and F64(result) == (fraction * F64(total)).round()

  exact = fraction * F64(total)
  proof rounding_stays_within(exact, total)
  exact.round().to_int(0, total) else never
}

// The prover needs these two facts about rounding on their own.
proof fn rounding_stays_within(exact: F64, most: Mass) {
  require 0.0 <= exact <= F64(most)
  claim exact.round().to_int(0, most) is not none
}

proof fn portion_grows(total: Mass, less: F64, more: F64) {
  require 0.0 <= less <= more <= 1.0
  claim portion(total, less) <= portion(total, more)

  prove less * F64(total) <= more * F64(total)
  prove (less * F64(total)).round() <= (more * F64(total)).round()
}
