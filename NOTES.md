# Notes

## Open questions about the spec
None.

## Rules that must always hold
1. For each thing I own, what people get and what nobody gets add up to exactly the whole.
2. Nobody gets anything unless a sentence of mine names them for it. So "the others" are always people whom a sentence already names for that thing or for the remainder.
3. Someone who is absent gets nothing, and is never one of "the others".
4. A circle of substitutes that a gift can reach is reported as a gap, and never hangs the editor. If there are too many routes to try, I'm told so.
5. If one or two absences would leave something to nobody, or promise it twice, I'm told so beside the sentences that cause it. No gap is listed that doesn't happen under the absences that it names.
6. Every share and every gap's size on the screen is exact, or the screen says that it may not be.
7. A last resort never lessens anyone's share, changes nothing while everyone is present, and never hides a circle or a double promise.
8. A total counts each of that row's shares that has a worth, once, and nothing else. It never adds different currencies together.
9. A sentence that the editor can't read is pointed out, and never guessed at.
10. If I've listed what I own, a gift of something that isn't on the list is always pointed out.
11. An empty gift always draws a warning, and still counts. That's a gift of the rest of a thing whose other gifts come to the whole or to more, or a gift of the remainder when everything is given and no share can be sent there. Where a sentence has several gifts, each empty one's warning names its thing, or the remainder.
12. A text has the same shares, gaps and warnings, whichever line breaks it has.
13. What I type isn't lost, and doesn't silently overwrite someone else's changes to the file. When the editor ends, it's in my file or in the copy, if either can be written. A copy never replaces an existing file.

## Other rules

### Names and wording
- Names match whatever their case, a leading "the", the periods after abbreviations or the spaces between initials. An organization can be absent, just as a person can.
- The usual letters after a name, such as "Jr.", "III" or "M.D.", are refused if they stand by themselves after a comma. The name needs quotes, or no comma.
- The words that README.md refuses as a person's whole name are refused after "the" too. "No One", "No-One" and "None" can't be a thing's whole name either, but "Others" and "Survivors" can.
- "Jointly", "in trust", "for life", "per stirpes" and "per capita" are part of a name if the name goes on after them, as in "my shares in Trust Bank". Going on with "for", "with", "in", "until", "equally" or "instead", as in "in trust for Ann", is still a matter for the lawyer. A name that ends in one, such as "Water For Life", needs quotes.
- A share can go "equally to" named substitutes or the remainder, as a gift can. Equal sharing among "the others" has its own hint, even after a comma or "instead". Where the others can't stand at all, as in a gift, a last resort or a list of names, the hint is the one about names.
- "Everything", "the remainder" and their other names can't be listed as things that I own, or have money taken from them. A last resort's "everything" may have any of that word's other names.

### Money
- A sum of money is a fraction of what the thing is said to be worth, in the same currency. A gift in another currency isn't counted, and its hint gives the worth's sign. Nor is one from a worth of 0, whose hint says to replace that worth. Money that's rounded to a cent says "about".
- A name in quotes straight after a thing with a worth needs "my", "our" or "the" outside the quotes. Words there that can't be a thing at all get the hint about naming one.
- If a thing's worth is given more than once, none of the sentences that give it is counted.

### Shares
- The order of the sentences makes no difference to anyone's share.
- A gift that fails is a gap, and doesn't fall into the remainder unless a sentence sends it there. Nor do the others who share a gift take an absent person's part, unless a sentence says so.
- Property that's promised more than once over goes to nobody. All of it is unassigned until the sentences agree, whoever is absent.
- "Her share" includes what she'd get as someone else's substitute. "Her share of my savings" is only what she'd get from gifts of the savings, and not through the remainder.
- A substitute sentence that names more absent people, or one piece of property, is an exception to a broader one. If neither of two is narrower in that way, both count, and the share may be promised twice.
- A substitute's "others" never come from a sentence before the one that made her a substitute. In finding a gift's others, each sum in a sentence is a gift of its own, and someone whose gift comes to nothing isn't one of them.
- The people of a last resort that isn't counted aren't listed. One that can't be read doesn't stop another from counting.
- A circle loses only the part of a share that would come back to someone it has already passed through, or that's sent from the remainder back to the remainder. What the same sentences send to people who are present still reaches them.

### Gaps and warnings
- A gap is listed under the fewest absences that cause it. The margin shows three for each sentence, and the list of gaps has them all. One that no sentence causes stands beside the last line.
- If none of a last resort's people is present, the gap keeps its reason, and stands beside the last resort too.
- Parts of one share that reach the same absent person through the same people go on together, and a gap of theirs stands beside all of their sentences. Each part still has its own "others".
- A circle of three or more absences is listed by the way in that takes the fewest, with what it loses under just those absences. The people on the way in aren't part of it, so separate circles behind one first choice are each listed.
- A very large or tangled text is surveyed between keys. Its gaps appear when that's done, and the status line shows the progress.
- A share that passes the limit on routes counts as an estimate only if some of it goes to nobody, and a listed gap is one if any share of one of its things is. The status line warns even if only the margin shows that share. These warnings have rows of their own, wrap on a narrow screen, and stay in sight while the patterns or an item in full are showing.
- A substitute for someone whom no gift or chain of substitutes leads to draws a warning, and still counts. A sentence about "anyone" draws it only if it's about a thing, or the remainder, of which there's no gift. A sentence whose absent people are all only a last resort draws one that says it isn't used. Neither of those two is about spelling. The status line names the lines of all these, and of empty gifts.

### Saving
- Marks of absence aren't saved.
- The text is saved within a second of a change, and at the end. If it can't be, the top row says so, and on quitting the exit code is 1. Ctrl-C, SIGTERM and a closed terminal are ignored during the last save and the copy.
- Another program's change to the file, or its removal, is noticed at the next save: after a change, at Ctrl-S or at the end. My text then counts as not saved, even if I haven't changed it.
- A copy's name is taken if anything has it, even a folder, a broken link or a copy of the same text. Copies are never read or removed.
- A new file can be read only by its owner. A file that isn't UTF-8 is refused, and an edited one is saved with LF for every line break. An unedited one is left alone.
