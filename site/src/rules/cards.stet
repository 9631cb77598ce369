// The comment cards that go home with the quilts.
import ./entries { Entry, EntryNumber }
import ./ribbons { Ribbon }
import ./shows { Show }

pub data Card { entry: Entry, ribbons: List<Ribbon> }

// The cards are in the order of their makers' names, so that each maker's come out together.
pub fn cards_for(show: Show) -> List<Card> {
  // Every entry gets exactly one card, even if it's released or disqualified.
  claim every number, _ in show.entries { result.count(card => card.entry.number == number) == 1 }
  claim every card in result { show.entries.get(card.entry.number) == card.entry }
  claim every card in result { lists_its_ribbons(show, card.entry.number, card.ribbons) }

  numbers = show.entries.keys()
  cards =
    numbers.map(number => Card { entry: show.entries[number], ribbons: ribbons_of(show, number) })
  prove every index, number in numbers {
    cards.count(card => card.entry.number == number) == 1
  } by {
    count_differs_at(cards, index, card => card.entry.number == number, _ => false)
  }

  cards.sorted_by(card => (card.entry.maker.identity[..], card.entry.number))
}

// A quilt's ribbons, with the grandest first.
pub fn ribbons_of(show: Show, number: EntryNumber) -> List<Ribbon> {
  claim lists_its_ribbons(show, number, result)

  show.winners.keys().filter(ribbon => show.winners[ribbon] == number).sorted_by(precedence)
}

spec fn lists_its_ribbons(show: Show, number: EntryNumber, ribbons: [Ribbon]) -> Bool {
  every ribbon: Ribbon { ribbons.has(ribbon) == (show.winners.get(ribbon) == number) }
}

fn precedence(ribbon: Ribbon) -> Int {
  match ribbon {
    :best_of_show => 1
    :place(_, _) => 2
    :special(_) => 3
  }
}
