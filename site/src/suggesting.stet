// Looks for a better place for a support, without freezing the page.
import widgets/toasts
import ./design { Design }
import ./placing { Score, alternatives }
import ./report { Report }
import ./studio

const tries_between_pauses = 8

pub action find_place(index: Int) {
  skip if running

  start = copy studio.design
  start_score = Score.of(start)
  var best = copy start, best_score = start_score
  for tried, design in alternatives(start, index, studio.units.step) {
    if tried % tries_between_pauses == 0 { await sleep(1ms) }

    // The maker has changed something meanwhile, and that mustn't be overwritten.
    if studio.design != start { return }
    score = Score.of(design)
    if score.beats(best_score) { (best, best_score) = (design, score) }
  }

  studio.change(it => it = copy best)
  toasts.show(gain(start_score, best_score) + loss(seat_counts(start), seat_counts(best)))
}

fn gain(before: Score, after: Score) -> Text {
  if not after.beats(before) { return "No better place was found." }
  if not after.is_steady { return "Moved. It's harder to tip, but still not steady." }
  if not before.is_steady { return "Moved. It's now steady at every length." }
  if after.seats == before.seats { return "Moved. It seats as many, and is harder to tip." }
  "Moved. That gains {(after.seats - before.seats).with_noun("seat")}, counting every length."
}

fn seat_counts(design: Design) -> List<Int> {
  Report.of(design).best_outcomes.map(outcome => outcome.seat_count())
}

// A score only has the total, which can hide a seat that's lost at one length.
fn loss(before: [Int], after: [Int]) -> Text {
  require before.size == after.size
  claim result.is_empty() == every leaf_count, seats in before { after[leaf_count] >= seats }

  for leaf_count, seats in before {
    if after[leaf_count] < seats { return " Seats go from {listed(before)} to {listed(after)}." }
  }

  ""
}

fn listed(counts: [Int]) -> Text { counts.map(count => "{count}").join(", ") }
