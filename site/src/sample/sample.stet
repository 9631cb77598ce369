// The show that a first visit opens on. Its bed quilts are placed, its wall quilts are about to go
// head to head, and its miniatures haven't been seen.
import ../rules/critiques { Aspect, Critique, Mark }
import ../rules/entries { Entry }
import ../rules/importing { with_entries_from }
import ../rules/judging
import ../rules/ribbons { Ribbon, SpecialId }
import ../rules/schedules { Schedule, Special }
import ../rules/shows { Show }

const sheet: [u8] = embed "entries.csv"
const held = [101, 102, 104, 106, 201, 203, 204, 205]

table comment_on(number: Int) -> Str? {
  101  => "Strong light and dark halves carry the design across a room. Very even hand stitches."
  102  => "Cheerful prints, and the points are crisp. Fill the binding right to its edge."
  103  => "A warm, confident first quilt. Watch the seam allowance so the geese keep their tips."
  104  => "Every point meets. The hand quilting is tiny and regular, on the back as well."
  105  => "A restful choice of greens. The borders wave a little, so measure through the center."
  106  => "A fresh setting of an old block. More quilting in the background would lift the paws."
  107  => "Rich color, and the green is a good surprise. Bury the thread ends at starts and stops."
  201  => "Daring color, with smooth curves throughout. It hangs perfectly flat."
  202  => "Full of charm. Some red seams show through, so press them toward the dark fabric."
  203  => "Graceful appliqué, with stitches that all but vanish. A remarkable first entry."
  204  => "The quilting echoes each curve beautifully. The corners are neatly mitered."
  205  => "Bold and graphic, with good use of empty space. Keep the quilting lines evenly spaced."
  206  => "Lively movement. Pressing the centers open would help them lie flat."
  else => none
}

pub fn sample_show() -> Show {
  build() catch _ { panic("the sample keeps the rules") }
}

fn build() -> Show {
  var show = with_entries_from(Show(schedule()), sheet.utf8_lossy())
  show.title = "Cedar Valley Quilt Show"
  show.judge = "Marian Holloway"
  show.is_sample = true
  for entry in show.entries.values() { show.put_entry(after_first_look(entry)) }
  place_bed_quilts(edit show)
  show
}

fn schedule() -> Schedule {
  var made = Schedule { limit: 2, keeping: :best }
  for (name, condition) in [
    ("Best Hand Quilting", "Hand quilted"),
    ("Best First Entry", "First-time maker"),
    ("Best Original Design", "Original design"),
  ] {
    special = Special { name, conditions: [made.condition_named(condition)] }
    id = SpecialId(made.new_id())
    made.specials[id] = special
  }

  made
}

fn after_first_look(entry: Entry) -> Entry {
  comment = comment_on(entry.number) else return entry
  is_held = held.has(entry.number)
  marks = Map.of(Aspect.all, aspect => {
    is_weaker = (entry.number + Int(aspect)) % 3 == 0 and aspect is not :design | :color
    (aspect, Mark.all[Int(is_weaker) + Int(not is_held)])
  })

  Entry {
    ..entry,
    verdict: if is_held { :held } else { :released },
    critique: Critique { marks, comment },
  }
}

fn place_bed_quilts(edit show: Show) {
  class = show.entries[101].class
  for (winner, loser) in [(101, 102), (104, 106), (104, 101), (101, 106), (106, 102)] {
    judging.prefer(edit show, :place(class, 1), winner, loser)
  }

  for index, number in [104, 101, 106] { show.give(Ribbon.place(class, index + 1), number) }
}
