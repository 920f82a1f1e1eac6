# Reviews

## 2027-01-09, at 0e1a6a5

I read the code, and ran the built program on a terminal. I tried totals, fallbacks and circles
together, about 70 odd sentences, and invisible and control characters. For saving, I tried links,
CRLF, a missing folder, a file replaced while in use, Ctrl-C, a closed terminal and an open dialog.
400 runs of 400 random keys, clicks, pastes and resizes, down to one row or column, never panicked
or hung. With 60 people and 200 things, the survey takes 14 s, and a key about 0.04 s. Marking 29
of 30 people who all stand in for each other takes about a second each. I found no wrong share,
total or gap for a sentence that was read rightly. A file that I may not write wasn't tried.

### Bugs
1. **A sentence after a note is dropped without a word, if a soft line break parts them.** Word
   processors write these as U+2028 or a vertical tab. Open this file, or paste its text:

       printf '# The car\vI leave my car to Ann.\nI leave everything to Bob, Cy and Di.\nIf anyone dies first, their share goes to the others.\n' > wishes.txt

   - **Right:** the screen shows "I leave my car to Ann." as a line of its own, with no #. So it
     should count, and the car is then promised twice (rule 5). Or else it should be pointed out as
     not counted (rule 6), as it is when such a break follows another sentence.
   - **Seen:** that row has no line number and nothing in its margin. Ann and the car appear nowhere
     else, and the status line says "No gaps, whichever one or two people are absent." The same
     happens with U+2028 in place of `\v`.

2. **A thing whose name begins with "estate" can be listed, but not given in the same words.**

       I own my estate in Scotland, my estate car and my property in Spain.
       I leave my estate in Scotland to Ann.
       I leave my estate car to Ann.
       I leave my property in Spain to Ann.
       I leave the remainder to Bob.
       If Ann dies first, her share of my estate car goes to Cy.

   - **Right:** Ann gets all three. README.md says of "my estate" and the other names for everything
     that "only the whole phrase counts", and line 1 is read as three things.
   - **Seen:** Ann gets only the property in Spain, and Bob gets the other two. Lines 2 and 3 say
     `Not counted. Go on with "to" and a name.`, though they do go on that way. Line 6 is refused
     likewise. Quotes mend it, as in `my "estate car"`, but the hint doesn't say so.

### For the owner to decide
These follow README.md or NOTES.md, or neither rules them out, but each could hurt a user.
- **A worth before two things goes to the first, with no warning.** With "I have $60,000 in stocks
  and bonds.", whoever gets the stocks has "Total $60,000", and whoever gets the bonds has no total.
  That line's margin says only "stocks; bonds". A gift that's unclear in this way is refused.
- **A debt adds to a total.** "I have $20,000 in credit card debt." gives the person with the
  remainder "Total $20,000 + unvalued".
- **Unsaved text is lost if the terminal is closed.** After another program has changed the file, the
  top row says "Not saved". The text is kept only by printing it, so closing the window loses all
  that was typed since (rule 7).
- **Names are split or merged with no warning.** "To the Boys and Girls Club and Oxfam" gives Oxfam
  1/3, and not 1/2. "To John Smith, Jnr. and Ann" makes a person of "Jnr.", though "Jr." is refused.
  "E. D. Smith" and "Ed Smith" are one person. The margin does show each reading.
- **With no list of what you own, wording is taken for a thing or a fraction.** "I leave the rest of
  my property to Di" gives her one thing called "property", and none of the remainder. "I leave Half
  Moon Cottage to Cy" gives him 1/2 of "Moon Cottage".
- **One circle stands for another thing's loss.** Ann and Bob stand in for each other, and Ann has
  the car. Sam has the house, and Ann stands in for him. Only the car's circle is listed, and nothing
  beside the house says that it goes to nobody if all three are absent.
- **A small gift can take nearly all, as "the others".** Of $100,000 in savings, leave $10,000 to Bob
  and Cy and the rest to Ann. Leave 1% of everything to Oxfam, and send anyone's share to the others.
  Without Ann, Oxfam has $90,000.
- **A gift that isn't counted can still add its thing.** "I leave $5 from my savngs to Cy." is
  refused, but "savngs" then appears in the remainder's rows and gaps.

## 2027-01-09, a second look, at 067f3e2

The code hasn't changed, so all of the above still stands. I ran the built program on a terminal,
and looked at the warnings, the editing keys, odd files and speed. I also wrote a model of my own
from README.md, and compared the rows and totals on the screen with it, for 200 random texts under
four sets of absences each. None differed. After each of 160 runs of 300 random keys, pastes and
clicks, undo brought back the first text and redo the last, and no panic was printed. I tried about
100 more sentences, 40 editing keys, two editors on one file, a dangling link, a loop of links, a
folder, a pipe, a BOM and UTF-16. With 1,000 things, 5,000 lines of prose, or a ring of 20
substitutes, the editor kept up. A file that I may not write still wasn't tried.

### Bugs
Both are missing warnings. The shares are right.

1. **A gift of the rest of a thing, when there's none, draws no warning if its sentence gives
   something else too.**

       I have $60,000 in savings and my car.
       I leave $60,000 from my savings to Ann.
       I leave my car and the rest of my savings to Bob.
       I leave the remainder to Cy, Di and Ed.
       If anyone dies first, their share goes to the others.
       If all else fails, everything goes to Oxfam, Unicef and Shelter.

   - **Right:** line 3 has a warning, and the status line says "Check line 3." NOTES.md says that
     "a gift of the rest of a thing when there's none" draws one. Written as two sentences, the same
     gifts do get "The other gifts leave nothing for this."
   - **Seen:** line 3's margin says only "→ Bob: car", and the status line only "No gaps, whichever
     one or two people are absent." Nothing says that Bob's gift of savings is empty. "I leave the
     rest of my savings and all of my car to Bob." has no warning either.

2. **A substitute that can never be used draws no warning, if an exception cuts off the way to it.**

       I leave my car to Ann.
       If Ann dies first, her share goes to Ed.
       If Ann dies first, her share of my car goes to Di.
       If Ed dies first, his share of my car goes to Cy.

   - **Right:** line 4 has the warning "No gift of car reaches Ed." Line 3 is an exception to line
     2, so the car never reaches Ed, whoever is absent. NOTES.md says that "a substitute for someone
     whom no gift or chain of substitutes leads to draws a warning".
   - **Seen:** line 4's margin says only "· Cy in place of Ed", and there's no line to check.

### For the owner to decide
- **Ctrl-O discards the other program's change unseen, and for good.** Add a line to the file while
  it's open, type something, and press Ctrl-O. It doesn't ask or show what differs, no copy is kept,
  and undo doesn't bring that line back. In many editors that key opens a file.
- **Prose that begins "I have" becomes property.** "I have left Ed out on purpose." gives whoever has
  the remainder a thing called "left Ed out on purpose". In "I have $410,000 in my house. Ann lives
  there.", the worth goes to a thing called "house. Ann lives there", and not to the house. The
  margin shows each reading, but neither line has a warning.
- **Some ordinary wording is refused with a hint that leads away from the cure.**
  - "I have ₹10,00,000 in gold.", as rupees are usually written, and "I have $1.5 million in shares."
    are told to name a thing, or to use quotes.
  - "I leave my car to Ann and Bob, in equal shares." is told to give a name with capitals. The
    trouble is the comma.
  - "I leave half of the rest of my savings to Bob." is told to go on with "to" and a name. Doing so
    after "the rest" gives him half of the remainder, which is another gift.
- **A long row for Nobody crowds out the people.** At 80 by 24, with 22 things and two people, mark
  one absent. The list then shows one person at a time, cut to one row with no "…". m shows the rest.
- **Long names can look the same in the list.** "The Royal National Lifeboat Institution Dover" and
  "… Poole" are both cut to "the Royal National Lifeb…", so it's easy to mark the wrong one.
- **A save parts a file from its hard links.** The other name keeps the old wishes, with no warning.
