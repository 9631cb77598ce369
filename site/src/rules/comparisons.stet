// What the judge has said head to head. It's all remembered, so that nothing is asked twice, and
// a ribbon that comes free can often pass down without another verdict.
import json { Json }
import ./entries { EntryNumber, swapped }
import ./orders { are_swapped, has_no_circle, is_ahead }
import ./refusals { Refusal }
import ./ribbons { Contest }

pub data Comparison { contest: Contest, winner: EntryNumber, loser: EntryNumber }
pub Comparison is Json

// No quilt is ever ahead of itself, so any group of quilts has one that's unbeaten.
pub type Comparisons { pub readonly made: List<Comparison> }
  claim every contest: Contest { has_no_circle(@made, contest) }

pub fn Comparisons.new() -> Comparisons { Comparisons { made: [] } }

// Saved comparisons are read one at a time, which refuses any that go in a circle.
pub Comparisons is StandIn {
  fn stand_in(self) -> List<Comparison> { @made }

  fn from_stand_in(take made: List<Comparison>) -> Comparisons? {
    var comparisons = Comparisons()
    for comparison in made {
      comparisons.record(comparison) catch _ { return none }
    }

    comparisons
  }
}

pub fn Comparisons.record(edit self, comparison: Comparison) {
  // Only a verdict that contradicts the earlier ones is refused.
  claim fails
    == (comparison.winner == comparison.loser
      or is_ahead(old @made, comparison.contest, comparison.loser, comparison.winner))
  claim if fails { identical(self, old self) } else { @made == old @made + [comparison] }

  Comparison { contest, winner, loser } = comparison
  if winner == loser or @beaten_by([loser], contest).has(winner) { fail Refusal.contradiction }
  @made.push(comparison)
  prove every other: Contest { has_no_circle(@made, other) } by {
    orders.chains_join(old @made, other)
    if contest is not :special(_) and other is not :special(_) {
      orders.classes_share_an_order(old @made, contest, other)
    }
  }
}

// Forgets what was said in a contest, and what was said elsewhere that would still decide it.
pub fn Comparisons.forget(edit self, contest: Contest, quilts: [EntryNumber]) {
  claim every one in quilts {
    every other in quilts { not is_ahead(@made, contest, one, other) }
  }

  claim every made: Comparison {
    is_outdated = made.bears_on(contest)
      and if contest is :class(_) {
        quilts.has(made.winner) or quilts.has(made.loser)
      } else {
        quilts.has(made.loser)
          and (quilts.has(made.winner) or (old self).is_behind(made.winner, quilts, contest))
      }

    @made.has(made) == ((old @made).has(made) and made.contest != contest and not is_outdated)
  }

  kept = if contest is :class(_) {
    @without_wins_and_losses(quilts, contest)
  } else {
    @without_last_links(quilts, contest)
  }

  @made = kept.filter(made => made.contest != contest)

  proof orders.a_chain_has_a_last_link(@made, contest)
  proof orders.forgetting_adds_no_chain(old @made, @made, contest)
  prove every other: Contest { has_no_circle(@made, other) } by {
    orders.forgetting_adds_no_chain(old @made, @made, other)
  }
}

// A class's quilts start afresh, except in the special awards.
fn Comparisons.without_wins_and_losses(
  self,
  quilts: [EntryNumber],
  contest: Contest,
) -> List<Comparison> {
  @made.filter(made => {
    not (made.bears_on(contest) and (quilts.has(made.winner) or quilts.has(made.loser)))
  })
}

// If a chain of verdicts puts one of these quilts ahead of another, its last link goes, or the
// judge couldn't change her mind.
fn Comparisons.without_last_links(
  self,
  quilts: [EntryNumber],
  contest: Contest,
) -> List<Comparison> {
  beaten = @beaten_by(quilts, contest)
  @made.filter(made => {
    is_last_link = quilts.has(made.loser) and (quilts.has(made.winner) or beaten.has(made.winner))
    not (made.bears_on(contest) and is_last_link)
  })
}

// What was said of either number is now said of the other. Unlike giving one's verdicts to the
// other, that can't make a circle, even in a backup that compares a quilt it doesn't have.
pub fn Comparisons.swap(edit self, one: EntryNumber, other: EntryNumber) {
  claim are_swapped(old @made, @made, one, other)

  @made = @made.map(made => Comparison {
    ..made,
    winner: swapped(made.winner, one, other),
    loser: swapped(made.loser, one, other),
  })

  prove every contest: Contest { has_no_circle(@made, contest) } by {
    orders.swapping_keeps_each_chain(old @made, @made, one, other, contest)
  }
}

// The contenders that no other contender is ahead of. Those with the fewest wins come first, so
// pairing the first two makes a knockout draw, which leaves little to ask about the lower places.
pub fn Comparisons.unbeaten(
  self,
  contenders: [EntryNumber],
  contest: Contest,
) -> List<EntryNumber> {
  claim every number: EntryNumber {
    result.has(number) == (contenders.has(number) and not @is_behind(number, contenders, contest))
  }

  claim every number in contenders { result.has(number) or @is_behind(number, result, contest) }
  claim if contenders.all_distinct(number => number) { result.all_distinct(number => number) }

  beaten = @beaten_by(contenders, contest)
  leaders = contenders
    .filter(number => not beaten.has(number))
    .sorted_by(number => @made.count(made => made.winner == number and made.contest == contest))
  prove every number in contenders {
    leaders.has(number) or @is_behind(number, leaders, contest)
  } by {
    orders.the_top_is_unbeaten(@made, contest, contenders, number)
  }

  leaders
}

pub spec fn Comparisons.is_behind(
  self,
  number: EntryNumber,
  quilts: [EntryNumber],
  contest: Contest,
) -> Bool {
  any other in quilts { is_ahead(@made, contest, other, number) }
}

pub fn Comparisons.puts_ahead(
  self,
  one: EntryNumber,
  other: EntryNumber,
  contest: Contest,
) -> Bool {
  claim result == is_ahead(@made, contest, one, other)

  @beaten_by([one], contest).has(other)
}

// The quilts that lost to one of these, or to a quilt that did, and so on.
fn Comparisons.beaten_by(self, quilts: [EntryNumber], contest: Contest) -> Set<EntryNumber> {
  claim every number: EntryNumber { result.has(number) == @is_behind(number, quilts, contest) }

  proof orders.a_winner_is_ahead(@made, contest)
  proof orders.chains_join(@made, contest)
  var beaten = Set<EntryNumber>()
  var to_follow: List<EntryNumber> = copy quilts
  while to_follow.pop() is some(winner) {
    invariant @is_searched(quilts, contest, beaten, to_follow, none)

    for at, made in @made {
      invariant @is_searched(quilts, contest, beaten, to_follow, winner)
      invariant quilts.has(winner) or beaten.has(winner)
      invariant every done in @made[..at] {
        if done.winner == winner and done.bears_on(contest) { beaten.has(done.loser) }
      }

      if made.winner == winner and made.bears_on(contest) and beaten.add(made.loser) {
        to_follow.push(made.loser)
      }
    }
  }

  proof orders.chains_stay_inside(@made, contest, quilts, beaten)
  beaten
}

// All that the search has found is behind the quilts, and it has followed the wins of every quilt
// that it has reached, apart from those in `to_follow` and the current one.
spec fn Comparisons.is_searched(
  self,
  quilts: [EntryNumber],
  contest: Contest,
  beaten: Set<EntryNumber>,
  to_follow: [EntryNumber],
  current: EntryNumber?,
) -> Bool {
  (every number in beaten { @is_behind(number, quilts, contest) })
    and (every number in to_follow { quilts.has(number) or beaten.has(number) })
    and every made in @made {
      if made.bears_on(contest) and (quilts.has(made.winner) or beaten.has(made.winner)) {
        beaten.has(made.loser) or to_follow.has(made.winner) or current == made.winner
      }
    }
}

// The classes and Best of Show all ask which quilt is better. Each special award asks a question
// of its own, since the better quilt may not have the better hand quilting.
pub fn Comparison.bears_on(self, contest: Contest) -> Bool {
  claim if @contest is :special(_) or contest is :special(_) {
    result == (@contest == contest)
  } else {
    result
  }

  @contest == contest or (@contest is not :special(_) and contest is not :special(_))
}
