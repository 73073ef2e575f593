# Reviews

## 2027-01-09, at 525c3ac

One bug was found, and five cases are left for the owner to decide. Below, leaves are original unless
the case says otherwise, "leaf 3" counts a gathering's leaves as first sewn, and inserted leaves and
replacements are single.

**Tried,** on the page, mostly in Chromium: gaps beside slips, replacements and other texts; one and
two estimates in a gap; moves within and between gatherings, in a misbound book, and by a double
click; Undo through mixed typing and moves; the keys while a dialog is open; estimates that aren't
numbers; 15 odd or damaged files; two tabs with the browser full; `&`, `<` and `ǫ` in the TEI and in
print; and 320 random steps with reloads. A misbound book of 900 leaves and 400 texts opened in about
2 s, and took a move and a note. The tests of the move's seven cases pass.

### Bug: a saga that begins and ends on inserted leaves is overlooked, and its loss is given to another

**Input.** Two gatherings of four. In II, an inserted leaf stands before leaf 1, and another after
leaf 4. Leaf 1 of II is lost, with a replacement just after it. Egils saga begins at 1r and breaks off
at 4v. Gísla saga begins at 5r and ends at 10v, which are the two inserted leaves.

**Right answer.** Egils saga "ends imperfectly", and To examine has "Egils saga has a gap, but no leaf
is lost (at f. 4)." The lost leaf and its replacement are Gísla saga's, which has begun by then.
README.md says that a break takes no leaf beyond "the next mark where a text starts or stops". It
excepts only "a whole text on inserted leaves", and Gísla saga is on three original leaves and a
replacement too. The page gives this answer if II has no second inserted leaf, and the saga ends at 9v.

**What it did.** It showed "Nothing to examine", and the finding "Replaced". Contents and the TEI
called Egils saga "partly supplied", though none of it is supplied. Lacunae had "1 leaf lost after
f. 5, and replaced. Egils saga breaks off at 4v."

It also shows in two other ways:

- Without the replacement, so that Gísla saga ends at 9v, Egils saga's gap passes as "Loss fits, no
  estimate". The same lost leaf is queried as Gísla saga's.
- A sound book is queried. Take three gatherings of four, with leaf 4 of I and leaf 1 of III lost, and
  an inserted leaf at each end of II. Egils saga begins at 1r, breaks off at 3v with an estimate of 1,
  resumes at 10r and ends at 12v. Gísla saga fills II, from 4r to 9v. Its marks come between the break
  and the resumption, so there should be two gaps, which both pass. The page makes one, and says "The
  gap in Egils saga doesn't meet the lost leaves (after f. 3 and after f. 9)."

### For the owner to decide

README.md allows each of these, or leaves it open, but each could hurt a cataloger.

1. **Moving a slip gives other leaves to its scribe, without a word.** In the example, move f. 20
   after f. 21. Hand C goes from "20r–20v, 31r–31v" to "21r–30v, 31r–31v", so the hand of a
   17th-century slip is given nine of Hand A's leaves. Move it after f. 3 instead, and Hand C has
   4r–20v. Nothing new is queried. The marks stay on their leaves, as the ticket asks, but a scribe
   runs on to the next mark. Should the page warn, or keep each leaf's scribe?
2. **One replacement makes good a whole lost gathering that it has nothing to do with.** Take
   gatherings of four, eight and four. Leaf 4 of I is lost, with a replacement after it, and II is
   wholly lost. Egils saga runs from 1r to 4v, so it ends on the replacement, and Gísla saga runs from
   5r to 8v. Lacunae has "8 leaves lost after f. 4, and replaced. Egils saga has no break.", and there
   is nothing to examine. Those leaves followed the saga's end, and may have held a text that's now
   lost. Should a replacement serve a loss beyond the end of its own text?
3. **Work that the browser had no room for is dropped silently.** Open a manuscript in two tabs. With
   the browser full, type a note in the first, which warns "Save a file before you leave". Once there
   is room, mark a leaf lost in the second. The first loses the note, its Undo and the warning, and
   says nothing, so it looks as if the note had been saved. Should it say so, or keep a copy?
4. **A moved leaf's explanation can set aside another gathering's discrepancy.** Take two gatherings
   of four, with an inserted leaf before leaf 1 of I. Have f. 2 read after f. 3, and f. 6 after f. 7,
   so that both are queried for crossing sheets. Explain the first as "Gathering I was resewn.", and
   move f. 1 before f. 6. Explained then has "A sheet of gathering II would cross another in the
   reading order (at f. 5). Gathering I was resewn.", and I is to be examined again. Should that
   explanation stay with its gathering?
5. **One text's estimate is given for two.** Take a gathering of six, with leaves 3 and 4 lost. Egils
   saga begins at 1r and breaks off at 2v, with an estimate of 1. Gísla saga begins imperfectly at 3r,
   with no estimate, and ends at 4v. To examine has "Egils saga and Gísla saga lack text for about 1
   leaf, but 2 leaves are lost", though nobody has said what Gísla saga lacks. With an estimate of 2
   the gap "Agrees", which leaves no room for Gísla saga's opening. Should a gap that two texts share
   be compared only when both have an estimate?

## 2027-01-09, a second review, at 920cdd3

Two more bugs were found, and five cases are left for the owner. The code hasn't changed since the
review above, so its bug and its cases are still open. The conventions are the same.

**Tried,** on the release build in Chromium: changing a mark after its discrepancy is explained;
several marks on one page, with and without lines; typing numbers fast, and over old ones; a run of
page numbers across losses and slips; renaming into a name in use; scribes and older numbers in a
misbound book, and then dragging its gatherings into order; double clicks on Add them, Remove and
Delete it; dead keys and control characters in a note, and in the TEI; opening a saved file twice, and
with a byte order mark; killing the browser just after a note; the tables; the drawing in print; and a
phone's width. The most that one step can add, 6,400 leaves, took about a second each to add, number
and reload.

### Bug 1: a gap's explanation outlasts a change to its marks, and hides the new discrepancy

**Input.** A gathering of eight, with leaves 4 and 5 lost. Egils saga begins at 1r, breaks off at 3r
with an estimate of 2, resumes at 4r and ends at 6v. Explain "The gap in Egils saga doesn't meet the
lost leaves" as "3v is rubbed and illegible." Then edit the break, and put it at 1v.

**Right answer.** The gap is to be examined again, since ff. 2 and 3 now survive inside it, and nobody
has explained that. README.md says that an explanation "holds until its figures change, or its mark
changes its kind or its page". It does lapse when the break changes its page in a gap that has no
lost leaf.

**What it did.** It showed "Nothing to examine". Contents had "Egils saga (1r–1v, 4r–6v)", and the gap
was still under Explained, with "3v is rubbed and illegible." It stayed so when the resumption was
moved to 6r as well, and after a reload.

A change of kind does the same. In that gathering, have the saga break off at 3v with an estimate of
5, and explain the shortfall as "This copy abridges Egils saga." Then make the resumption Gísla saga's
imperfect beginning, and give Gísla saga the end too. There is nothing to examine, and Explained has
"Egils saga and Gísla saga lack text for about 5 leaves, but only 2 leaves are lost (after f. 3). This
copy abridges Egils saga."

### Bug 2: a page's marks are misread if one has no line, so an intact beginning is called imperfect

**Input.** A gathering of four, with leaf 1 lost. Mark, in this order and with no lines, that Egils
saga begins at 1r, breaks off at 1r, resumes at 1r and ends at 3v, as when its first page is damaged
in the middle. The form calls the line optional.

**Right answer.** The saga has "1 gap", and the lost leaf is queried as "lost where no text is
recorded". The marks make sense only in the order that they were entered. The page gives this answer
if the break is at line 10 and the resumption at line 15.

**What it did.** Contents and the TEI had "begins imperfectly, 1 gap". Lacunae had "1 leaf lost at the
front of the book. Egils saga resumes at 1r.", which passed as "Loss fits, no estimate". To examine
had "Egils saga resumes, but hasn't broken off". It also says "begins imperfectly" if the beginning is
at line 1, the break is at line 10, and only the resumption has no line.

It also shows in two other ways, where the answer depends on which mark was entered first:

- A gathering of four, with leaf 4 lost. Mark that Egils saga begins at 1r and ends at 3v, and then
  that it breaks off at 3v:10 and resumes at 3v:15. Contents has "(1r–3v, ?–3v:10, 3v:15–?): 1 gap,
  not fully marked", with queries that its start and its end aren't marked. It should have "(1r–3v:10,
  3v:15–3v): 1 gap", as it does if the end comes last.
- A gathering of four, with leaf 1 lost. Mark Vísa from 1r:20 to 1r:28, and then that Egils saga
  begins imperfectly at 1r, with an estimate of 1, and ends at 1r. This sound book gets two queries,
  "1 leaf is lost where no text is recorded" and "Egils saga has a gap, but no leaf is lost". Contents
  has the verse first, though the leaf's form lists the saga first. The same marks in the reverse
  order leave nothing to examine.

### For the owner to decide

README.md allows each of these, or leaves it open, but each could hurt a cataloger.

1. **A gap that's "Not at the loss" never has its estimate queried.** Take the book of bug 1, with the
   break at 3r and an estimate of 6. The one query is that the gap doesn't meet the lost leaves. Once
   that's explained there is nothing to examine, though 6 leaves of text are missing and 2 are lost.
   Should the estimate have a query of its own?
2. **An overlap's explanation holds however far the overlap grows.** In a gathering of eight, Egils
   saga runs from 1r to 8v, and Vísa from 3r to 3v. Explain the overlap as "In the margin.", and move
   the verse's end to 7v. Both texts are "complete", and there is nothing to examine. Should it lapse?
3. **Retyping a row of numbers adds to the old ones.** Number eight leaves from 1 to 8. Correct f. 3
   to 4, and type Enter, 5, Enter, 6. Ff. 4 and 5 are then numbered 45 and 56, and are queried. Should
   Enter select the next leaf's number, so that typing replaces it?
4. **A replacement is given to the original scribe.** Take a gathering of four, with leaf 3 lost and a
   replacement after it, one saga from 1r to 4v, and Hand A from 1r. Scribes has "Hand A: 1r–4v", and
   there is nothing to examine. Should a replacement that has no scribe's mark be queried?
5. **The drawing of a long gathering is cut off in print.** With print styles, at about the width of
   A4, a gathering of 24 shows only its first 20 leaves and part of the next. Should it shrink to fit?
