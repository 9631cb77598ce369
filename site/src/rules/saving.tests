// A show as it is saved, and as it is read back.
import json
import ./fixtures { beds, quilt, show_of, walls }
import ./shows { Show }
import ./upsets { Few, Plan, Upset }

test "a saved show reads back, unless it's been edited to break a rule" {
  var show = show_of([quilt(1, beds, "Ann"), quilt(2, beds, "Bea")], limit: 1)
  show.give(:place(beds, 1), 1)
  show.give(:place(beds, 2), 2)
  saved = json.encode(show)
  expect json.try_decode<Show>(saved) == show
  expect json.try_decode<Show>(saved.replace("Bea", "ANN")) is none
  expect json.try_decode<Show>(saved.replace(`"held"`, `"released"`)) is none
}

test "a backup is refused if any one of its ribbons breaks a rule" {
  var show = show_of([quilt(1, beds), quilt(2, beds), quilt(3, walls)])
  show.give(:place(beds, 1), 1)
  show.withhold(:place(beds, 3))
  saved = json.encode(show)
  expect with_winner(saved, `[{"place":[1,2]},2]`) is not none
  expect with_winner(
    saved,
    each(
      `[{"place":[1,2]},1]`,  // It has two places.
      `[{"place":[1,2]},3]`,  // It's in another class.
      `[{"place":[1,2]},9]`,  // It was never entered.
      `[{"place":[1,3]},2]`,  // That place was withheld.
      `[{"place":[1,4]},2]`,  // That place isn't offered.
      `["best_of_show",2]`,   // It didn't win its class.
      `[{"special":5},2]`,    // It isn't hand quilted.
    ),
  ) is none
}

fn with_winner(saved: Str, winner: Str) -> Show? {
  json.try_decode<Show>(saved.replace(`"winners":[`, `"winners":[` + winner + ","))
}

test "after any upsets, a show reads back as it was saved" (
  plan: Plan,
  limit: Few?,
  upsets: List<Upset>,
) {
  show = plan.upset_by(upsets, limit)
  saved = json.encode(show)
  expect json.try_decode<Show>(saved) == show

  // The desk tells by the snapshot whether another tab has changed the show.
  expect json.try_decode<Show>(saved).map(again => again.snapshot()) == show.snapshot()
}
