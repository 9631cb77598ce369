# Reviews

Since these were written, the first review's case 8 and the second's cases 1, 3, 4 and 5 have been
fixed. README.md lists the others under "Known limits".

## 2027-01-08, at 7f04be8

**No bug was found that counts as one.** The cases below are for the owner to decide.

### What was tried

- The rules, on 6,000 generated shows of up to 6 classes and 29 quilts, under limits of 1 to 3. Half
  were judged in two orders, and gave the same awards. Half were upset 12 times each, and all came to
  an end and read back from a backup.
- The built site in Chromium, with 14,000 random steps. The conditions, the limit, the awards and the
  cards were checked against the saved show as it went. No rule broke, and nothing panicked.
- By mouse, keys and touch: double taps, verdict keys in dialogs, odd numbers, swapping numbers, Undo
  of a new show, two tabs, full storage, a save that's cut short, and backups that break a rule.
- Twenty odd sheets, a card with a 400-word comment printed to PDF, and shows of 300 and 1,000 quilts.

### For the owner to decide

Each was seen in the built site. Those most likely to hurt someone come first.

1. **Best of Show can keep out its maker's better quilt.** With *her best ribbons* and a limit of 2,
   Ann's No. 2 wins Beds and Best of Show while her No. 1, in Walls, is disqualified. Reinstate No. 1:
   it's "Maker at the limit", and is never compared with anything, though it might have won both. And
   with a limit of 1 that counts Best of Show, nobody wins that. Both follow from README's "never
   given up". Should a late quilt be able to challenge its own maker's Best of Show?
2. **Another spelling gets round the limit, with no warning.** Under a limit of 1, "Ann Lee" and
   "Mrs. Ann Lee" each hold a first place, and aren't listed as near names. README names this gap.
3. **An import can leave out a real quilt, or enter one twice.** README gives each of these rules.
   - With Ann's "Untitled" in Bed Quilts entered, import that row and `Untitled,Ann,Wall Quilts`. Both
     are "already entered as No. 101", so the wall quilt gets no entry and no card.
   - `Oak,Ann,Bed Quilts` twice in one sheet, as from a form sent twice, makes two entries.
   - After No. 14 is corrected to 41, its old row adds the quilt again as No. 14. The preview says
     only "This adds 1 entry."
   - The CSV rows `"Oak,Ann,…`, `Elm,Bo,…` and `Star 36",Cy,…` become one entry, by Cy.
4. **A correction to a look-alike character is dropped, though the page says "Updated".** Enter two
   quilts by ``Mary O`Brien``, and correct either to `Mary O'Brien`. Both keep the backtick. Only a
   maker's sole entry can be corrected in this way. Should the page say so, or respell all of hers?
5. **A form that's left open can disqualify another quilt.** Open "Disqualify…" on No. 105. In another
   tab, remove it and enter "Yew", which is offered the same number. The form stops refusing, its
   heading changes to Yew, and it disqualifies Yew. README names that gap. The same happens if the
   other tab opens a different show that has the number, as the sample did for No. 101.
6. **A replaced show is gone after a reload.** "Start a new show" doesn't offer a backup, or say that
   Undo lasts only until then.
7. **Correcting only a number can respell the maker, or be refused.** It takes an old save that has
   both "Mary O'Brien" and "Mary O’Brien". Changing the second's number joins the two. If each has a
   ribbon under a limit of 1, it says "That would put Mary O'Brien over the award limit."
8. **A slow double click gives two verdicts.** In the sample, two clicks on No. 203 that are 0.4 s
   apart also record "No. 205 over No. 204". At 0.2 s the second is ignored.
9. **Typing is slow in a very large show.** With 1,000 quilts by about 400 makers in 40 classes, nearly
   all judged under *her best ribbons*, each key of a reason to disqualify took about 0.9 s. With 300
   quilts it took about 0.1 s.
10. **Of two verdicts in two tabs within about 10 ms, one is lost.** Its tab says "Recorded", and no
    warning follows, though README says that a tab that's behind refuses its own change. At 20 ms
    both were kept. It took a script, since one person can't do it.

## 2027-01-08, a second look, at 6ea45eb

**No bug was found that counts as one.** This looked where the review above didn't. The code is the
same, so its ten cases are still open.

### What was tried

- The rules, on 4,000 generated shows whose judge answers at random, and so changes her mind when a
  contest is judged again. Each was upset many times, in the middle of contests too. All
  came to an end and read back from a backup, none panicked, and no known verdict was asked for.
- The built site in Chromium: killing the browser 50 ms after a verdict, blocked storage, Back with a
  form open, 205 changes and then Undo, verdict keys in menus, and double taps on a form's buttons and
  on a page slowed fourfold.
- Setup by mouse and keys, the filters and search in Entries, the lists of makers and conditions,
  comments typed through an input method, names in other alphabets, and a screen 360 pixels wide.
- 21 sheets chosen as files, with other encodings, line ends and separators, cut short or doubled.
  Backups under odd names, and one chosen twice.
- Printing in dark mode, in landscape and on A5, with 45 special awards and over 20 ribbons on one
  quilt. Typing comments and importing 200 late rows into judged shows of 150 to 1,000 quilts, where
  a key took up to 0.3 s and the import's preview up to 7 s.

### For the owner to decide

Each was seen in the built site. Those most likely to hurt someone come first.

1. **With *the first she wins*, a special award keeps the runner-up from Best of Show.** Under a limit
   of 2, Ann's No. 1 beats Cy's No. 3 in Beds, and Bo's No. 2, the Walls winner, for Best of Show.
   No. 2 then wins a special award. Disqualify No. 1: Best of Show passes by itself to No. 3, which was
   never compared with No. 2, and the forecast doesn't say that No. 2 was passed over. If the judge
   chooses "Compare these again" instead, No. 1 is "The only contender". No. 2 is marked "Maker at the
   limit", as README says, but special awards are judged last to prevent just this. Should Best of
   Show go back to the judge here?
2. **With *the first she wins*, reinstating a quilt may not restore its ribbons.** Under a limit of 1
   that doesn't count Best of Show, Ann's No. 1 has Beds and Best of Show. Disqualify it, and finish
   the queue, which offers her No. 4 second place in Walls. Reinstate No. 1: it's "Maker at the limit",
   and the form says only "No ribbon changes hands." Should it warn?
3. **A comment that's typed outside its box is taken as verdicts.** In the sample's Miniatures, tap
   "Design: Good" and type "Rich color, with very sharp points throughout." without tapping the box.
   That holds or releases all five quilts, and no comment is saved. It's the same after typing one
   quilt's comment and tapping Hold, since the next quilt's box doesn't take the focus. Undo mends it.
4. **Judging a class again can award Best of Show with no comparison.** No. 1 beats No. 3 in Beds, and
   No. 2 for Best of Show. The judge finds a flaw in No. 1, compares Beds again, and now prefers No. 3.
   Best of Show is offered to No. 3 as "Ahead of every other contender", on the strength of what she
   said of No. 1 before she changed her mind. That follows from README's "A to B and B to C", and she
   can compare Best of Show again, but nothing suggests it.
5. **A corrected sheet's new condition is dropped.** Import the sample's No. 102 again, now with "Hand
   quilted". The preview says only that it's already entered, so the quilt never contends for Best
   Hand Quilting. README says "whatever its class and conditions". Should the preview say what differs?
6. **Removing a condition doesn't warn that quilts have it.** In the sample, remove Best Hand Quilting
   and then "Hand quilted". The form has no warning, and when the condition is added again it has 0
   quilts, where it had 6. Only Undo or a backup brings them back.
