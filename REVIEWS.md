# Reviews

## 2027-01-08, at 7f04be8

**No bug was found that counts as one.** The cases below are for the owner to decide.

### What was tried

- The rules, on 6,000 generated shows of up to 6 classes and 29 quilts, under limits of 1 to 3. Half
  were judged in two orders, and gave the same awards. Half were upset 12 times each, and all came to
  an end and read back from a backup.
- The built site in Chromium, with 14,000 random steps. The conditions, the limit, the awards and the
  cards were checked against the saved show as it went. No rule broke, and nothing panicked.
- By mouse, keys and touch: double taps, verdict keys in dialogs, odd numbers, swapping numbers, Undo
  of a new show, two tabs, full storage, a save that's cut short, and backups that break a rule.
- Twenty odd sheets, a card with a 400-word comment printed to PDF, and shows of 300 and 1,000 quilts.

### For the owner to decide

Each was seen in the built site. Those most likely to hurt someone come first.

1. **Best of Show can keep out its maker's better quilt.** With *her best ribbons* and a limit of 2,
   Ann's No. 2 wins Beds and Best of Show while her No. 1, in Walls, is disqualified. Reinstate No. 1:
   it's "Maker at the limit", and is never compared with anything, though it might have won both. And
   with a limit of 1 that counts Best of Show, nobody wins that. Both follow from README's "never
   given up". Should a late quilt be able to challenge its own maker's Best of Show?
2. **Another spelling gets round the limit, with no warning.** Under a limit of 1, "Ann Lee" and
   "Mrs. Ann Lee" each hold a first place, and aren't listed as near names. README names this gap.
3. **An import can leave out a real quilt, or enter one twice.** README gives each of these rules.
   - With Ann's "Untitled" in Bed Quilts entered, import that row and `Untitled,Ann,Wall Quilts`. Both
     are "already entered as No. 101", so the wall quilt gets no entry and no card.
   - `Oak,Ann,Bed Quilts` twice in one sheet, as from a form sent twice, makes two entries.
   - After No. 14 is corrected to 41, its old row adds the quilt again as No. 14. The preview says
     only "This adds 1 entry."
   - The CSV rows `"Oak,Ann,…`, `Elm,Bo,…` and `Star 36",Cy,…` become one entry, by Cy.
4. **A correction to a look-alike character is dropped, though the page says "Updated".** Enter two
   quilts by ``Mary O`Brien``, and correct either to `Mary O'Brien`. Both keep the backtick. Only a
   maker's sole entry can be corrected in this way. Should the page say so, or respell all of hers?
5. **A form that's left open can disqualify another quilt.** Open "Disqualify…" on No. 105. In another
   tab, remove it and enter "Yew", which is offered the same number. The form stops refusing, its
   heading changes to Yew, and it disqualifies Yew. README names that gap. The same happens if the
   other tab opens a different show that has the number, as the sample did for No. 101.
6. **A replaced show is gone after a reload.** "Start a new show" doesn't offer a backup, or say that
   Undo lasts only until then.
7. **Correcting only a number can respell the maker, or be refused.** It takes an old save that has
   both "Mary O'Brien" and "Mary O’Brien". Changing the second's number joins the two. If each has a
   ribbon under a limit of 1, it says "That would put Mary O'Brien over the award limit."
8. **A slow double click gives two verdicts.** In the sample, two clicks on No. 203 that are 0.4 s
   apart also record "No. 205 over No. 204". At 0.2 s the second is ignored.
9. **Typing is slow in a very large show.** With 1,000 quilts by about 400 makers in 40 classes, nearly
   all judged under *her best ribbons*, each key of a reason to disqualify took about 0.9 s. With 300
   quilts it took about 0.1 s.
10. **Of two verdicts in two tabs within about 10 ms, one is lost.** Its tab says "Recorded", and no
    warning follows, though README says that a tab that's behind refuses its own change. At 20 ms
    both were kept. It took a script, since one person can't do it.
