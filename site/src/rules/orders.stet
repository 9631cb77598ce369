// What the judge's comparisons add up to. Only claims and proofs use this file.
import ./comparisons { Comparison }
import ./entries { EntryNumber, swapped }
import ./ribbons { Contest }

// Whether a chain of comparisons that bear on the contest leads down from one quilt to the other.
// Such a chain either does without the latest comparison, or runs through it.
pub spec fn is_ahead(
  made: [Comparison],
  contest: Contest,
  one: EntryNumber,
  other: EntryNumber,
) -> Bool {
  latest = made.last() else return false
  earlier = made[..made.size - 1]
  is_ahead(earlier, contest, one, other)
    or (latest.bears_on(contest)
      and (one == latest.winner or is_ahead(earlier, contest, one, latest.winner))
      and (other == latest.loser or is_ahead(earlier, contest, latest.loser, other)))
}

pub spec fn has_no_circle(made: [Comparison], contest: Contest) -> Bool {
  every number: EntryNumber { not is_ahead(made, contest, number, number) }
}

pub proof fn a_winner_is_ahead(made: [Comparison], contest: Contest) {
  claim every comparison in made {
    if comparison.bears_on(contest) { is_ahead(made, contest, comparison.winner, comparison.loser) }
  }

  if made.size > 0 { a_winner_is_ahead(made[..made.size - 1], contest) }
}

pub proof fn chains_join(made: [Comparison], contest: Contest) {
  claim every top: EntryNumber {
    every middle: EntryNumber {
      every bottom: EntryNumber {
        if is_ahead(made, contest, top, middle) and is_ahead(made, contest, middle, bottom) {
          is_ahead(made, contest, top, bottom)
        }
      }
    }
  }

  if made.size > 0 { chains_join(made[..made.size - 1], contest) }
}

pub proof fn a_chain_has_a_first_link(made: [Comparison], contest: Contest) {
  claim every top: EntryNumber {
    every bottom: EntryNumber {
      if is_ahead(made, contest, top, bottom) {
        any link in made { link.bears_on(contest) and link.winner == top }
      }
    }
  }

  if made.size > 0 { a_chain_has_a_first_link(made[..made.size - 1], contest) }
}

pub proof fn a_chain_has_a_last_link(made: [Comparison], contest: Contest) {
  claim every top: EntryNumber {
    every bottom: EntryNumber {
      if is_ahead(made, contest, top, bottom) {
        any link in made {
          link.bears_on(contest)
            and link.loser == bottom
            and (link.winner == top or is_ahead(made, contest, top, link.winner))
        }
      }
    }
  }

  if made.size > 0 { a_chain_has_a_last_link(made[..made.size - 1], contest) }
}

pub proof fn forgetting_adds_no_chain(made: [Comparison], kept: [Comparison], contest: Contest) {
  require every comparison in kept { made.has(comparison) }
  claim every top: EntryNumber {
    every bottom: EntryNumber {
      if is_ahead(kept, contest, top, bottom) { is_ahead(made, contest, top, bottom) }
    }
  }

  a_winner_is_ahead(made, contest)
  chains_join(made, contest)
  if kept.size > 0 {
    forgetting_adds_no_chain(made, kept[..kept.size - 1], contest)
  }
}

pub proof fn classes_share_an_order(made: [Comparison], contest: Contest, other: Contest) {
  require contest is not :special(_) and other is not :special(_)
  claim every top: EntryNumber {
    every bottom: EntryNumber {
      is_ahead(made, contest, top, bottom) == is_ahead(made, other, top, bottom)
    }
  }

  if made.size > 0 {
    classes_share_an_order(made[..made.size - 1], contest, other)
  }
}

// These are the same verdicts, with two numbers in each other's places.
pub spec fn are_swapped(
  made: [Comparison],
  later: [Comparison],
  one: EntryNumber,
  other: EntryNumber,
) -> Bool {
  later.size == made.size and every at in 0..made.size {
    later[at].contest == made[at].contest
      and later[at].winner == swapped(made[at].winner, one, other)
      and later[at].loser == swapped(made[at].loser, one, other)
  }
}

pub proof fn swapping_keeps_each_chain(
  made: [Comparison],
  later: [Comparison],
  one: EntryNumber,
  other: EntryNumber,
  contest: Contest,
) {
  require are_swapped(made, later, one, other)
  claim every top: EntryNumber {
    every bottom: EntryNumber {
      is_ahead(later, contest, top, bottom)
        == is_ahead(made, contest, swapped(top, one, other), swapped(bottom, one, other))
    }
  }

  if made.size > 0 {
    swapping_keeps_each_chain(made[..made.size - 1], later[..later.size - 1], one, other, contest)
  }
}

// A set that has each loser to these quilts, and each loser to its own members, has all that are
// behind them.
pub proof fn chains_stay_inside(
  made: [Comparison],
  contest: Contest,
  quilts: [EntryNumber],
  beaten: Set<EntryNumber>,
) {
  require every comparison in made {
    if comparison.bears_on(contest)
        and (quilts.has(comparison.winner) or beaten.has(comparison.winner)) {
      beaten.has(comparison.loser)
    }
  }

  claim every top: EntryNumber {
    every bottom: EntryNumber {
      if is_ahead(made, contest, top, bottom) and (quilts.has(top) or beaten.has(top)) {
        beaten.has(bottom)
      }
    }
  }

  if made.size > 0 {
    chains_stay_inside(made[..made.size - 1], contest, quilts, beaten)
  }
}

// Climbs from one quilt to one that none of these is ahead of.
pub spec fn top_over(
  made: [Comparison],
  contest: Contest,
  quilts: [EntryNumber],
  start: EntryNumber,
) -> EntryNumber {
  last = quilts.last() else return start
  top = top_over(made, contest, quilts[..quilts.size - 1], start)
  if is_ahead(made, contest, last, top) { last } else { top }
}

pub proof fn the_top_is_unbeaten(
  made: [Comparison],
  contest: Contest,
  quilts: [EntryNumber],
  start: EntryNumber,
) {
  require has_no_circle(made, contest)

  spec top = top_over(made, contest, quilts, start)
  claim top == start or (quilts.has(top) and is_ahead(made, contest, top, start))
  claim every other in quilts { not is_ahead(made, contest, other, top) }

  chains_join(made, contest)
  if quilts.size > 0 {
    the_top_is_unbeaten(made, contest, quilts[..quilts.size - 1], start)
  }
}
