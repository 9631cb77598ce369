// Which quilts may hold which ribbons. A Show keeps these rules at all times.
import ./entries { Entry, EntryNumber }
import ./ribbons { Ribbon }
import ./schedules { Schedule }

pub type Entries = Map<EntryNumber, Entry>
pub type Winners = Map<Ribbon, EntryNumber>

// Whether a quilt meets the conditions that don't depend on who holds the other ribbons.
pub fn meets_conditions(schedule: Schedule, entry: Entry, ribbon: Ribbon) -> Bool {
  claim result
    == (entry.verdict == :held and entry.disqualification is none and match ribbon {
      :place(id, place) =>
        entry.class == id and schedule.classes.get(id) is some(class) and place <= class.places
      :best_of_show => true
      :special(id) => schedule.specials.get(id) is some(special)
        and (special.class else entry.class) == entry.class
        and every condition in special.conditions { entry.conditions.has(condition) }
    })

  entry.is_in_the_running() and schedule.fits(entry, ribbon)
}

pub fn may_hold(
  schedule: Schedule,
  entries: Entries,
  winners: Winners,
  ribbon: Ribbon,
  number: EntryNumber,
) -> Bool {
  entry = entries.get(number) else return false
  first = Ribbon.place(entry.class, 1)
  has_won_class = winners.get(first) == number and meets_conditions(schedule, entry, first)
  meets_conditions(schedule, entry, ribbon) and (ribbon != :best_of_show or has_won_class)
}

// Whether this ribbon, on this quilt, counts toward the limit of the maker with this identity.
pub fn counts_against(
  schedule: Schedule,
  entries: Entries,
  ribbon: Ribbon,
  number: EntryNumber,
  maker: Str,
) -> Bool {
  entry = entries.get(number) else return false
  schedule.counts_toward_limit(ribbon) and entry.maker.identity == maker
}

pub fn tally(schedule: Schedule, entries: Entries, winners: Winners, maker: Str) -> Int {
  winners.count((ribbon, number) => counts_against(schedule, entries, ribbon, number, maker))
}

pub fn is_within_limit(schedule: Schedule, entries: Entries, winners: Winners, maker: Str) -> Bool {
  limit = schedule.limit else return true
  tally(schedule, entries, winners, maker) <= limit
}

// A maker who gains no ribbon has no more than before.
pub proof fn tally_grows_only_by_gains(
  schedule: Schedule,
  entries: Entries,
  winners: Winners,
  later_entries: Entries,
  later_winners: Winners,
  maker: Str,
) {
  require every ribbon, number in later_winners {
    if counts_against(schedule, later_entries, ribbon, number, maker) {
      winners.get(ribbon) is some(holder)
        and counts_against(schedule, entries, ribbon, holder, maker)
    }
  }

  claim tally(schedule, later_entries, later_winners, maker)
    <= tally(schedule, entries, winners, maker)

  counted =
    winners.entry_list().filter(won => counts_against(schedule, entries, won.key, won.value, maker))
  later = later_winners.entry_list()
    .filter(won => counts_against(schedule, later_entries, won.key, won.value, maker))
  prove every won in later {
    any same in counted { same.key == won.key }
  }

  pigeonhole(later, won => won.key, counted.map(won => won.key))
}
