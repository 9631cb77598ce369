// What the judge has said head to head. It's all remembered, so that nothing is asked twice, and
// a ribbon that comes free can often pass down without another verdict.
import json { Json }
import ./entries { EntryNumber }
import ./refusals { Refusal }
import ./ribbons { Contest }

pub data Comparison { contest: Contest, winner: EntryNumber, loser: EntryNumber }
pub Comparison is Json

// No quilt is ever ahead of itself, so any group of quilts has one that's unbeaten.
pub type Comparisons { pub readonly made: List<Comparison> }

pub fn Comparisons.new() -> Comparisons { Comparisons { made: [] } }

// Saved comparisons are read one at a time, which refuses any that go in a circle.
pub Comparisons is StandIn {
  fn stand_in(self) -> List<Comparison> { @made }

  fn from_stand_in(take made: List<Comparison>) -> Comparisons? {
    var comparisons = Comparisons()
    for comparison in made {
      comparisons.record(comparison) catch _ { return none }
    }

    comparisons
  }
}

pub fn Comparisons.record(edit self, comparison: Comparison) {
  Comparison { contest, winner, loser } = comparison
  if winner == loser or @beaten_by([loser], contest).has(winner) { fail Refusal.contradiction }
  @made.push(comparison)
}

// Forgets what was said in a contest, and what was said elsewhere about two of its quilts.
pub fn Comparisons.forget(edit self, contest: Contest, quilts: [EntryNumber]) {
  @made.retain(made => {
    is_between_them = quilts.has(made.winner) and quilts.has(made.loser)
    not (made.contest == contest or (made.bears_on(contest) and is_between_them))
  })
}

// The contenders that no other contender is ahead of. Those with the fewest wins come first, so
// pairing the first two makes a knockout draw, which leaves little to ask about the lower places.
pub fn Comparisons.unbeaten(
  self,
  contenders: [EntryNumber],
  contest: Contest,
) -> List<EntryNumber> {
  claim every number in result { contenders.has(number) }

  beaten = @beaten_by(contenders, contest)
  contenders
    .filter(number => not beaten.has(number))
    .sorted_by(number => @made.count(made => made.winner == number and made.contest == contest))
}

// The quilts that lost to one of these, or to a quilt that did, and so on.
fn Comparisons.beaten_by(self, quilts: [EntryNumber], contest: Contest) -> Set<EntryNumber> {
  var beaten = Set<EntryNumber>()
  var to_follow: List<EntryNumber> = copy quilts
  while to_follow.pop() is some(winner) {
    for made in @made {
      if made.winner == winner and made.bears_on(contest) and beaten.add(made.loser) {
        to_follow.push(made.loser)
      }
    }
  }

  beaten
}

// The classes and Best of Show all ask which quilt is better. Each special award asks a question
// of its own, since the better quilt may not have the better hand quilting.
fn Comparison.bears_on(self, contest: Contest) -> Bool {
  @contest == contest or (@contest is not :special(_) and contest is not :special(_))
}
