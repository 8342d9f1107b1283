// Weighs the earlier answers and the scores, and decides what may be done with a folder unasked.
import ./answers { Decision, Hint }
import ./mixups { may_mix_apartments }
import ./outline { Outline }
import ./placement { Location }
import ./scoring { Match }
import ./tree { Folder }

pub type Verdict =
  | answered(Decision)
  | scored(Size)  // the position of the winning match
  | ask

pub fn verdict(
  standard: Outline,
  building: Folder,
  folder: Folder,
  at: Location,
  matches: [Match],
  hints: [Hint],
) -> Verdict {
  // Between nearly equal matches, only someone's choice for a folder like this one can decide.
  claim if scoring.has_close_rival(matches) {
    result is :ask
      or (result is :answered(decision)
        and any hint in hints { answers.supports(hint, decision, standard, folder, at) })
  }

  // Neither an answer about another folder nor a score can risk mixing two apartments.
  claim match result {
    :answered(decision) => not may_mix_apartments(standard, building, folder, at, decision)
    :scored(best) => best < matches.size
      and not may_mix_apartments(standard, building, folder, at, :go(matches[best].placement))
    :ask => true
  }

  if answers.precedent(hints, standard, folder, at) is some(decision) {
    if may_mix_apartments(standard, building, folder, at, decision) { return :ask }
    return :answered(decision)
  }

  best = scoring.clear_winner(matches) else return :ask
  if may_mix_apartments(standard, building, folder, at, :go(matches[best].placement)) {
    return :ask
  }

  :scored(best)
}
