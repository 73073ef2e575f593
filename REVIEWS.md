# Reviews

## 2027-01-09, at 525c3ac

One bug was found, and five cases are left for the owner to decide. Below, leaves are original unless
the case says otherwise, "leaf 3" counts a gathering's leaves as first sewn, and inserted leaves and
replacements are single.

**Tried,** on the page, mostly in Chromium: gaps beside slips, replacements and other texts; one and
two estimates in a gap; moves within and between gatherings, in a misbound book, and by a double
click; Undo through mixed typing and moves; the keys while a dialog is open; estimates that aren't
numbers; 15 odd or damaged files; two tabs with the browser full; `&`, `<` and `ǫ` in the TEI and in
print; and 320 random steps with reloads. A misbound book of 900 leaves and 400 texts opened in about
2 s, and took a move and a note. The tests of the move's seven cases pass.

### Bug: a saga that begins and ends on inserted leaves is overlooked, and its loss is given to another

**Input.** Two gatherings of four. In II, an inserted leaf stands before leaf 1, and another after
leaf 4. Leaf 1 of II is lost, with a replacement just after it. Egils saga begins at 1r and breaks off
at 4v. Gísla saga begins at 5r and ends at 10v, which are the two inserted leaves.

**Right answer.** Egils saga "ends imperfectly", and To examine has "Egils saga has a gap, but no leaf
is lost (at f. 4)." The lost leaf and its replacement are Gísla saga's, which has begun by then.
README.md says that a break takes no leaf beyond "the next mark where a text starts or stops". It
excepts only "a whole text on inserted leaves", and Gísla saga is on three original leaves and a
replacement too. The page gives this answer if II has no second inserted leaf, and the saga ends at 9v.

**What it did.** It showed "Nothing to examine", and the finding "Replaced". Contents and the TEI
called Egils saga "partly supplied", though none of it is supplied. Lacunae had "1 leaf lost after
f. 5, and replaced. Egils saga breaks off at 4v."

It also shows in two other ways:

- Without the replacement, so that Gísla saga ends at 9v, Egils saga's gap passes as "Loss fits, no
  estimate". The same lost leaf is queried as Gísla saga's.
- A sound book is queried. Take three gatherings of four, with leaf 4 of I and leaf 1 of III lost, and
  an inserted leaf at each end of II. Egils saga begins at 1r, breaks off at 3v with an estimate of 1,
  resumes at 10r and ends at 12v. Gísla saga fills II, from 4r to 9v. Its marks come between the break
  and the resumption, so there should be two gaps, which both pass. The page makes one, and says "The
  gap in Egils saga doesn't meet the lost leaves (after f. 3 and after f. 9)."

### For the owner to decide

README.md allows each of these, or leaves it open, but each could hurt a cataloger.

1. **Moving a slip gives other leaves to its scribe, without a word.** In the example, move f. 20
   after f. 21. Hand C goes from "20r–20v, 31r–31v" to "21r–30v, 31r–31v", so the hand of a
   17th-century slip is given nine of Hand A's leaves. Move it after f. 3 instead, and Hand C has
   4r–20v. Nothing new is queried. The marks stay on their leaves, as the ticket asks, but a scribe
   runs on to the next mark. Should the page warn, or keep each leaf's scribe?
2. **One replacement makes good a whole lost gathering that it has nothing to do with.** Take
   gatherings of four, eight and four. Leaf 4 of I is lost, with a replacement after it, and II is
   wholly lost. Egils saga runs from 1r to 4v, so it ends on the replacement, and Gísla saga runs from
   5r to 8v. Lacunae has "8 leaves lost after f. 4, and replaced. Egils saga has no break.", and there
   is nothing to examine. Those leaves followed the saga's end, and may have held a text that's now
   lost. Should a replacement serve a loss beyond the end of its own text?
3. **Work that the browser had no room for is dropped silently.** Open a manuscript in two tabs. With
   the browser full, type a note in the first, which warns "Save a file before you leave". Once there
   is room, mark a leaf lost in the second. The first loses the note, its Undo and the warning, and
   says nothing, so it looks as if the note had been saved. Should it say so, or keep a copy?
4. **A moved leaf's explanation can set aside another gathering's discrepancy.** Take two gatherings
   of four, with an inserted leaf before leaf 1 of I. Have f. 2 read after f. 3, and f. 6 after f. 7,
   so that both are queried for crossing sheets. Explain the first as "Gathering I was resewn.", and
   move f. 1 before f. 6. Explained then has "A sheet of gathering II would cross another in the
   reading order (at f. 5). Gathering I was resewn.", and I is to be examined again. Should that
   explanation stay with its gathering?
5. **One text's estimate is given for two.** Take a gathering of six, with leaves 3 and 4 lost. Egils
   saga begins at 1r and breaks off at 2v, with an estimate of 1. Gísla saga begins imperfectly at 3r,
   with no estimate, and ends at 4v. To examine has "Egils saga and Gísla saga lack text for about 1
   leaf, but 2 leaves are lost", though nobody has said what Gísla saga lacks. With an estimate of 2
   the gap "Agrees", which leaves no room for Gísla saga's opening. Should a gap that two texts share
   be compared only when both have an estimate?
