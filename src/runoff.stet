// Thins out the candidates that floating point can't tell apart.
//
// If a deadline leaves a few slots over while hundreds of meters are waiting, every way to use them
// improves the odds, but by less than a float can show. So there can be thousands of candidates,
// and working out one exactly takes a second.
import big { Nat }
import ./contest { Window }
import ./fine_estimate { FineEstimator }
import ./fraction { Fraction, nat }
import ./goal { Need }
import ./openings { Candidate }
import ./ties { essence, rank }
import ./timing { Timing }

// Leaves out each candidate that's surely riskier than another, or as safe and loses the tie.
pub fn finalists(
  take candidates: List<Candidate>,
  noise: Fraction,
  timing: Timing,
) -> List<Candidate> {
  claim every finalist in result {
    any each in old candidates { each.schedule == finalist.schedule }
  }

  candidates.sort_by(each => rank(each.schedule, timing))
  var seen = Set<List<(Need, List<Window>)>>()
  candidates.retain(
    each => seen.add(each.deciding.map(need => (need, essence(each.schedule, need, noise))))
  )
  if candidates.size <= 1 { return candidates }

  (risks, margin) = worst_risks(candidates, noise)
  var lowest = risks[0]
  for risk in risks {
    if risk.compare(lowest) < 0 { lowest = risk }
  }

  risk_to_beat = lowest.add(margin)
  var left = List<Candidate>()
  for at, candidate in candidates {
    if risks[at].compare(risk_to_beat) <= 0 { left.push(candidate) }
  }

  left
}

// A fine estimate of each candidate's worst risk, and the most by which one can be too low.
fn worst_risks(candidates: [Candidate], noise: Fraction) -> (List<Nat>, Nat) {
  needs = Set.of(candidates.flat_map(each => each.deciding)).keys()
  rounds = candidates.map(each => each.schedule.size).max() else panic("there are candidates")
  essences = needs.map(need => candidates.map(each => essence(each.schedule, need, noise)))

  // A low risk gets no extra places here, since exact odds settle whatever is left.
  var fine = FineEstimator(needs, noise)
  fine.prepare(essences.flat_map(of_need => of_need.flat_map(windows => windows)), 1.0)

  var worst = List.filled(candidates.size, nat(0))
  for need, of_need in essences {
    risks = fine.risks_of(of_need, need)
    for at, windows in of_need {
      risk = risks.get(windows) else panic("each has an estimate")
      if risk.compare(worst[at]) > 0 { worst[at] = risk }
    }
  }

  (worst, fine.margin(rounds))
}
