# Who Gets What

Who Gets What is a terminal editor for drafting who should inherit your things, before you meet a
lawyer. You write your wishes in plain sentences, and it shows each person's share as you type. It
also tries the absence of each person and each pair, and points out each *gap*: something that would
be left to nobody, or promised twice. It assumes no legal default, and what it saves isn't a will.

It's proved that the shares and gaps of each thing add up to exactly the whole, and that no gap
under one or two absences is missed. Reading your sentences and drawing the screen are only tested.
The last two sections give the details.

## A first run
Build the editor, and open a copy of the first example:

    stet build
    cp examples/first.txt my-wishes.txt
    tmp/main my-wishes.txt

On a terminal of 80 columns and 24 rows, you'll see this:

     Who Gets What · my-wishes.txt · saved
     1 I have $60,000 in savings and my     │ · savings; car
       car.                                 │
     2 I leave my car to Ann.               │ → Ann: car
                                            │ ! Left to nobody if Ann is absent:
                                            │   car. None of the others is there to
                                            │   take it.
     3 I leave the remainder to Ann, Bob    │ → Ann, Bob and Cy, each: 1/3 of the
       and Cy.                              │   remainder
     4 If anyone dies first, their share    │ · the others in place of anyone
       goes to the others.                  │ ! Left to nobody if Ann is absent:
                                            │   car. None of the others is there to
                                            │   take it.
    ╭ Who gets what ───────────────────────────────────────────────────────────────╮
    │[ ] Ann     Total $20,000 + unvalued: 1/3 each of savings ($20,000) and       │
    │            anything else; car                                                │
    │[ ] Bob     Total $20,000 + unvalued: 1/3 each of savings ($20,000) and       │
    │            anything else                                                     │
    │[ ] Cy      Total $20,000 + unvalued: 1/3 each of savings ($20,000) and       │
    │            anything else                                                     │
    │                                                                              │
    ╰──────────────────────────────────────────────────────────────────────────────╯
     1 gap found, trying each absence and each pair.
    tab people  ctrl+z undo  f1 patterns  ctrl+q quit

Your sentences are on the left. The margin beside them shows who gets what by each one, and marks a
gap with "!". Below them is each person's whole share, and then the status line.

**Mark someone absent.** Press Tab to go to the people, and Space to mark Ann. Her share of the
remainder goes to the others, Bob and Cy. But she shared the car with no one, so it goes to nobody:

    ╭ Who gets what if Ann is absent ──────────────────────────────────────────────╮
    │[x] Ann     absent                                                            │
    │[ ] Bob     Total $30,000 + unvalued: 1/2 each of savings ($30,000) and       │
    │            anything else                                                     │
    │[ ] Cy      Total $30,000 + unvalued: 1/2 each of savings ($30,000) and       │
    │            anything else                                                     │
    │                                                                              │
    │ ✗  Nobody  car                                                               │
    ╰──────────────────────────────────────────────────────────────────────────────╯

**Mend the gap.** Press Esc to go back to the text. Type this sentence, and press Enter. The order
of the sentences doesn't matter, so it can go at the top.

    If Ann dies first, her share of my car goes to the remainder.

The margin now shows "Bob and Cy, each: 1/2 of car" beside the gift to Ann, and the status line says
"No gaps, whichever one or two people are absent." Press Ctrl-Q to quit. Your text is saved as you
type. For more practice, examples/wishes.txt has several gaps to find.

## Keys
| Key | What it does |
|-|-|
| Tab, Esc | Go from the text to the people and the gaps; go back to the text |
| Space, c | Among the people: mark one as absent or present; clear the marks |
| Enter | Among the gaps: mark the people who cause it, and go to its sentence |
| m | Among the people or the gaps: show the selected one in full |
| Down, Up | At the end of a sentence whose notes don't fit: scroll through them first |
| F1 | Show the patterns |
| Ctrl-Z, Ctrl-R | Undo; redo |
| Ctrl-S, Ctrl-Q | Save now; save and quit, even from the patterns or an item in full |
| Ctrl-O | Overwrite the file, if another program has changed it |

## Writing sentences
Put one sentence on each line, in any of these patterns. A sentence that doesn't fit a pattern gets
a hint, and isn't counted.

    I have $60,000 in savings, my photo archive and my domain names.
    I leave my photo archive to Ann.
    I leave 25% of my domain names to Ann and Bob.
    I leave $5,000 from my savings to "Save the Children".
    I leave the rest of my savings to Bob.
    I leave the remainder to Bob and Cy.
    If Ann dies first, her share goes to Bob and Cy.
    If Ann dies first, her share of my photo archive goes to Di.
    If Cy dies first, half of his share goes to Di.
    If "Save the Children" is absent, its share goes to the remainder.
    If Ann and Bob both die first, their shares go to Di.
    If Bob dies first, his share goes to the others.
    If anyone dies first, their share goes to the survivors.
    If all else fails, everything goes to Oxfam.
    # A line like this is a note.

People who are listed together share equally, and you may say so with "equally" or "in equal
shares", before "to" or after the names. Names have capitals, or else go in quotes. A name in quotes
is always just a name. Without quotes, "Nobody", "No One", "No-One" and "None" are refused, and so
are "Others" and "Survivors" as a person's whole name.

There's no list of people, so any other words with capitals are a name, with no warning: "to Ann.
Maybe." makes a new person. The margin shows how each name was read.

A worth belongs only to the one thing after it. So in a list of what you own, the next thing must
have its own worth, or begin with "my", "our" or "the". "I have $60,000 in stocks and bonds." isn't
counted. If they're one thing, put them in quotes.

The remainder is whatever the specific gifts leave, including "anything else" that you haven't
named. It can also be called "my residuary estate" or "the balance". A gift of "everything" is a
gift of each thing, named or not, and so is one of "my estate", "my entire estate", "my whole
estate", "all (of) my property" or "all (of) my assets". Only the whole phrase counts, so "my
property in Spain" and "my estate car" are things, and "the rest of my estate car" is part of one.

A gift or a substitute's share that's left "jointly", "in trust", "for life", "per stirpes" or
"per capita" isn't counted. That's a matter for the lawyer.

Any other wording is taken as a thing's name, and only a list of what you own lets the editor
question it. With no list, "I leave twenty percent of savings to Ann" gives her a thing of that
name, with no warning. So write one. Once there's any counted "I own" or "I have" sentence, even of
money alone, each thing that's given but not listed draws a warning, and still counts. The status
line names the lines to check.

In a file or a paste, a word processor's soft line break ends a line too. That's a vertical tab, a
form feed, U+0085, U+2028 or U+2029.

## Fallbacks
These two sentences leave everything to three children, or whichever of them outlive you:

    I leave everything to Ann, Bob and Cy.
    If anyone dies first, their share goes to the others.

**"The others"**, or "the survivors", are only ever people who are present, so they make no circle.
- If she had the share as a substitute, they're those who were listed with her in that sentence, and
  they share it equally.
- If she didn't, or none of those is present, it depends on the gift that the share began in. For a
  sum of money, they're those who share that sum, equally.
- For any other gift, they're the people with gifts of the same thing, sums of money aside, in
  proportion to what those gifts give each. An absent person's substitutes aren't among them.
- The remainder is a thing of its own. A share that's sent there begins again in its gifts.
- With no others, it's a gap.
- A sentence with "equally" or "in equal shares" before or after "the others" or "the survivors"
  isn't counted, whatever the gifts. Leave those words out, or name the people.

**"Anyone"** stands in place of one name, and can't be listed with names. The sentence covers a
person's share only if no sentence that names her as absent applies to it, even to part of it. It
doesn't cover the recipients that it names, or shares of the remainder if it sends them to the
remainder. Of the "anyone" sentences that cover a share, one about a single thing or the remainder
is an exception to a general one. Otherwise all of them count, and may promise it twice.

**A last resort**, "If all else fails, everything goes to …", names one or more people. Those who
are present equally share what an absence would leave to nobody for want of a substitute or of
others. Their own substitutes aren't used, so if none of them is present, the gap stays. A circle, a
double promise and what you never gave away remain gaps. If you write two, neither is counted.

## Circles
Substitutes make a circle if a share would come back to someone it has already passed through, as
when Ann and Bob stand in for each other and both are absent. A circle that a gift can reach is
listed as a gap, however many absences it takes. Where circles share a person, one of them may stand
for the others.

## Totals
Each row of the list of people, and Nobody's, begins with its whole share in money. So does a row
that m shows in full.

    Tom   Total $440,000: 1/8 of savings ($30,000); house ($410,000)
    Ann   Total $900 + about £13 + unvalued: bonds ($900), cash (£12.50) and car

- A total adds up the row's shares of things whose worth you've given, under the absences that
  you've marked. A worth of 0 is a worth. A row with no share of such a thing has no total.
- The exact shares are added first, and then rounded to the nearest whole dollar, pound and so on,
  with a half going up. A figure that this changes says "about".
- Money isn't converted. Each currency has its own figure, in the order $, £, €, ¥, ₹.
- "+ unvalued" means that the row also has a share of something with no worth given, which may be
  "anything else".

## Saving
The file is plain text. It's created if it's missing, and saved as you type. If it can't be saved,
or another program has changed it, the top row says so.

If the editor ends with your text not saved, by quitting, Ctrl-C, SIGTERM or a closed terminal, it
keeps the whole text in a new file beside yours, such as my-wishes.txt.unsaved. If that name is
taken, it adds .2, then .3, and so on. Only you can read the copy. The text is printed too, with a
message that names the copy, or says that none could be written.

## Limits
**Reading**
- Debts aren't subtracted, and whatever follows "I have" is taken as property. Debts and remarks
  belong in notes.
- The warning about a substitute whom no gift reaches takes no account of exceptions. So it's
  missing if a narrower sentence is all that keeps the gift from her.
- A terminal that doesn't mark its pastes sends a vertical tab or a form feed as a key, Ctrl-K or
  Ctrl-L, so there it doesn't end a line.

**Gaps and shares**
- Apart from circles, no gap that takes three or more absences is listed. You can still mark people
  absent to see one.
- In looking for a person's circle, the editor follows only the first 100 routes that it finds
  through any one person. It counts them separately for each thing, and for the circle itself and
  the way to it from a gift. If that may have hidden a circle, the status line says "Not every
  circle was tried."
- With eight or more people absent, some figures may be estimates. If a share is on its way by over
  100 routes at once, counting those to one person through the same people as one, the parts that
  meet are taken to have passed through everyone that any of them did. A circle's gap may then be
  shown as too large, and the others' shares as too small. While that may be so for the people
  you've marked absent, the status line says "Too many routes: shares may be too small." A listed
  gap that it may have changed says "This size is an estimate.", and the status line says that there
  are such gaps.

**Files**
- Ctrl-O keeps no copy of what it overwrites, and a save parts a file from its hard links.
- A save checks that the file hasn't changed, and then writes it. A change that another program
  makes between the two can be lost.
- After SIGTERM or a closed terminal, a last save that stalls for five seconds leaves no copy.
- package.stet doesn't restrict which files the program may edit. That's because of the copy, since
  it has no way to allow just a file beside yours.

## What's proved
`stet prove` checks the proofs, and `stet test --scripts` runs the tests.

What follows holds for any sentences, and whoever is absent. It's about the numbers and lists that
the editor works out. Reading your sentences rightly and showing the results are only tested, and so
is that the work always finishes.

**Shares**
- For each thing, the assigned and unassigned shares add up to exactly the whole.
- Someone who is absent gets nothing.
- A person gets part of a thing only if a sentence names them: as a recipient or a substitute, for
  that thing or for the remainder, or as a last resort. A substitute's sentence has to be about
  "anyone", or about people who are all absent. So "the others" are never anyone new.
- Each person gets exactly what the sentences give them, by the rules in src/due.stet, and a last
  resort never lessens that. But if a gift of a thing or of the remainder leads to a circle of
  absent people, both are only tested for that thing.
- If any part of a thing can reach a circle, that thing has a gap whose reason is a circle, even
  with a last resort.
- A person's share of a thing is what its gifts give them, plus their part of what it leaves to the
  remainder, circles or not. So the margin and the list of people start from figures that agree.

**Totals**
- A total counts each of a row's shares that has a worth, once, and nothing else. Gathering the
  row's shares is only tested.
- Each currency among those shares has one sum, and different currencies are never added together.
- A total is marked "unvalued" if one of the shares has no worth, and only then.
- Rounding gives the nearest whole number, with a half going up.

**Gaps**
- Once the editor has finished looking, it lists each gap that there is with everyone present, or
  with any one or two people absent. It's listed under those absences, or some of them.
- Each listed gap happens when you mark the people that it names as absent.
- A gap is listed with the same reason and size as marking those people gives it. That the reason is
  the right one is only tested, and so is how a thing's loss is split among several gaps. Past the
  limit on routes, a size may not be exact.
- The editor concludes that there are no gaps only if all of each thing goes to people, whichever
  one or two are absent.
- Whenever it finds a circle, some share really goes round a circle with those people absent. That
  it's the same circle is only tested.

**Reading and saving**
- A line that's refused for not fitting a pattern gets a hint.
- Once any list of what you own is counted, each gift of a thing that's on no such list gets a
  warning.
- Each gift of a thing that's worked out to be nothing gets a warning. Working out that there's no
  "rest of" the thing is only tested.
- A save that reports no problem has just written your text to the file, or found it there. It
  writes nothing else, and first checks the file against the copy that the editor remembers. That
  this copy is what it last read or wrote is only tested, and so is Ctrl-O.
- Once editing has ended, the editor doesn't finish without trying a last save. If that has a
  problem, it writes the same text to a new file, or else fails to for some reason other than a name
  that's taken. A copy never replaces a file, and there's none if the save has no problem. That the
  text is all that you typed is only tested, and so are the copy's name and who can read it.

## What's only tested, or checked as it runs
- Tests cover reading each sentence and turning it into gifts. That includes sums of money, "the
  rest of" a thing, which lists and last resorts are counted, and when two names are the same. They
  also check that a text is read the same whichever line breaks it has.
- The sizes of shares where there's a circle, and each gap's reason and lines, are compared exactly
  with a plain model. That's done on random wishes of up to seven people, under every set of
  absences. The list of gaps is compared with it too, including that none is listed twice.
- Random wishes are compared with and without a last resort, under every set of absences. That tests
  that it changes nothing while everyone is present, leaves each circle and each double promise just
  as it was, and lessens no share even where there's a circle.
- Tangles of up to nine absent people are compared with the model. That tests that a figure is exact
  unless the screen warns of it, and that it warns only past the limit on routes.
- The same model is used to test that every circle that a gift can reach is listed, or shares a
  person with one that is, that it needs all of the absences that it names, and that the search
  ends.
- Each row's total is compared with the model too. It has to be the total of that row's own shares,
  with its currencies in order and "about" where it's rounded.
- Tests check that the gaps are those of the text as it stands. They also cover the other warnings,
  and all that's on the screen: the added-up shares, wording and money, the status line, and the
  lines that a gap is put beside.
- The rest of saving is tested, including a full disk, a power cut, a signal and two editors on one
  file.
- As it runs, the editor checks that each fraction reduces exactly, and that a share has stopped
  moving after one step for each absent person.
