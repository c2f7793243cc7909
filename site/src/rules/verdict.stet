// What you're told on arrival: how a visit compares with its room's entry in the scrapbook.
import ./scrapbook { Entry, Rosette }

pub type Standing = newly_won | won_again | missed

// `earned` is by this visit alone, and `earlier` is what the room had before it.
pub data Verdict { earned: Entry, earlier: Entry? }

pub fn Verdict.entry(self) -> Entry { @earned.joined(@earlier) }

pub fn Verdict.is_new_best(self) -> Bool {
  // It's announced just when the scrapbook's time changes, so never for an equal one.
  claim result == (@earlier?.tenths != @entry().tenths)

  earlier = @earlier else return true
  @earned.tenths < earlier.tenths
}

pub fn Verdict.standing(self, rosette: Rosette) -> Standing {
  // A rosette is called new just when the scrapbook gains it.
  claim (result == :newly_won) == (@entry().has(rosette) and @earlier?.has(rosette) != true)
  claim if rosette != :marbles { (result == :missed) == not @earned.has(rosette) }
  claim if rosette == :marbles { (result == :missed) == not @entry().has(rosette) }

  // Only marbles add up from one visit to the next.
  is_won = if rosette == :marbles { @entry().has(rosette) } else { @earned.has(rosette) }
  if not is_won { return :missed }
  if @earlier is some(earlier) and earlier.has(rosette) { :won_again } else { :newly_won }
}
