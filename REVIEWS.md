# Reviews

## 2027-01-09, at 0e1a6a5

I read the code, and ran the built program on a terminal. I tried totals, fallbacks and circles
together, about 70 odd sentences, and invisible and control characters. For saving, I tried links,
CRLF, a missing folder, a file replaced while in use, Ctrl-C, a closed terminal and an open dialog.
400 runs of 400 random keys, clicks, pastes and resizes, down to one row or column, never panicked
or hung. With 60 people and 200 things, the survey takes 14 s, and a key about 0.04 s. Marking 29
of 30 people who all stand in for each other takes about a second each. I found no wrong share,
total or gap for a sentence that was read rightly. A file that I may not write wasn't tried.

### Bugs
1. **A sentence after a note is dropped without a word, if a soft line break parts them.** Word
   processors write these as U+2028 or a vertical tab. Open this file, or paste its text:

       printf '# The car\vI leave my car to Ann.\nI leave everything to Bob, Cy and Di.\nIf anyone dies first, their share goes to the others.\n' > wishes.txt

   - **Right:** the screen shows "I leave my car to Ann." as a line of its own, with no #. So it
     should count, and the car is then promised twice (rule 5). Or else it should be pointed out as
     not counted (rule 6), as it is when such a break follows another sentence.
   - **Seen:** that row has no line number and nothing in its margin. Ann and the car appear nowhere
     else, and the status line says "No gaps, whichever one or two people are absent." The same
     happens with U+2028 in place of `\v`.

2. **A thing whose name begins with "estate" can be listed, but not given in the same words.**

       I own my estate in Scotland, my estate car and my property in Spain.
       I leave my estate in Scotland to Ann.
       I leave my estate car to Ann.
       I leave my property in Spain to Ann.
       I leave the remainder to Bob.
       If Ann dies first, her share of my estate car goes to Cy.

   - **Right:** Ann gets all three. README.md says of "my estate" and the other names for everything
     that "only the whole phrase counts", and line 1 is read as three things.
   - **Seen:** Ann gets only the property in Spain, and Bob gets the other two. Lines 2 and 3 say
     `Not counted. Go on with "to" and a name.`, though they do go on that way. Line 6 is refused
     likewise. Quotes mend it, as in `my "estate car"`, but the hint doesn't say so.

### For the owner to decide
These follow README.md or NOTES.md, or neither rules them out, but each could hurt a user.
- **A worth before two things goes to the first, with no warning.** With "I have $60,000 in stocks
  and bonds.", whoever gets the stocks has "Total $60,000", and whoever gets the bonds has no total.
  That line's margin says only "stocks; bonds". A gift that's unclear in this way is refused.
- **A debt adds to a total.** "I have $20,000 in credit card debt." gives the person with the
  remainder "Total $20,000 + unvalued".
- **Unsaved text is lost if the terminal is closed.** After another program has changed the file, the
  top row says "Not saved". The text is kept only by printing it, so closing the window loses all
  that was typed since (rule 7).
- **Names are split or merged with no warning.** "To the Boys and Girls Club and Oxfam" gives Oxfam
  1/3, and not 1/2. "To John Smith, Jnr. and Ann" makes a person of "Jnr.", though "Jr." is refused.
  "E. D. Smith" and "Ed Smith" are one person. The margin does show each reading.
- **With no list of what you own, wording is taken for a thing or a fraction.** "I leave the rest of
  my property to Di" gives her one thing called "property", and none of the remainder. "I leave Half
  Moon Cottage to Cy" gives him 1/2 of "Moon Cottage".
- **One circle stands for another thing's loss.** Ann and Bob stand in for each other, and Ann has
  the car. Sam has the house, and Ann stands in for him. Only the car's circle is listed, and nothing
  beside the house says that it goes to nobody if all three are absent.
- **A small gift can take nearly all, as "the others".** Of $100,000 in savings, leave $10,000 to Bob
  and Cy and the rest to Ann. Leave 1% of everything to Oxfam, and send anyone's share to the others.
  Without Ann, Oxfam has $90,000.
- **A gift that isn't counted can still add its thing.** "I leave $5 from my savngs to Cy." is
  refused, but "savngs" then appears in the remainder's rows and gaps.
