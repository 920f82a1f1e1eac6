# Notes

## Open questions about the spec
None.

## Rules that must always hold
1. For each thing I own, what people get and what nobody gets add up to exactly the whole.
2. Nobody gets anything unless a sentence of mine names them for it.
3. Someone who is absent gets nothing.
4. A circle of substitutes that a gift can reach is reported as a gap, and never hangs the editor. If there are too many routes to try, I'm told so.
5. If one or two absences would leave something to nobody, or promise it twice, I'm told so beside the sentences that cause it.
6. A sentence that the editor can't read is pointed out, and never guessed at.
7. What I type isn't lost, and doesn't silently overwrite someone else's changes to the file. When the editor ends, it's in my file or in the copy, if either can be written. A copy never replaces an existing file.
8. If I've listed what I own, a gift of something that isn't on the list is always pointed out.
9. No gap is listed that doesn't happen under the absences that it names.
10. Every share and every gap's size on the screen is exact, or the screen says that it may not be.
11. A last resort never lessens anyone's share, changes nothing while everyone is present, and never hides a circle or a double promise.
12. "The others" are always present, and already named by a sentence for that thing or for the remainder.
13. A text without "the others", "the survivors", "anyone" or a last resort has the shares and gaps that it had before there were such patterns.
14. A total counts each of that row's shares that has a worth, once, and nothing else.
15. Different currencies are never added together.
16. A text has the same shares, gaps and warnings, whichever line breaks it has.
17. A gift of the rest of a thing, when there's none, always draws a warning.

## Other rules
- A gift that fails is a gap, and doesn't fall into the remainder unless a sentence sends it there. Nor do the others who share a gift take an absent person's part, unless a sentence says so.
- Property that's promised more than once over goes to nobody. All of it is unassigned until the sentences agree, whoever is absent.
- A substitute sentence that names more absent people, or one piece of property, is an exception to a broader one. If neither of two is narrower in that way, both count, and the share may be promised twice.
- A substitute's "others" come only from the sentence that made her one, and not from those before it. Someone whose gift comes to nothing isn't one of the others.
- In finding "the others", each sum in a sentence is a gift of its own, and a gift of "everything" is a gift of each thing.
- If none of a last resort's people is present, the gap keeps its reason, and stands beside the last resort too.
- The people of a last resort that isn't counted aren't listed. One that can't be read doesn't stop another from counting. Its "everything" may have any of that word's other names.
- A circle loses only the part of a share that would come back to someone it has already passed through. What the same sentences send to people who are present still reaches them.
- The order of the sentences makes no difference to anyone's share.
- Names match whatever their case, a leading "the", the periods after abbreviations or the spaces between initials. An organization can be absent, just as a person can.
- The usual letters after a name, such as "Jr.", "III" or "M.D.", are refused if they stand by themselves after a comma. The name needs quotes, or no comma.
- "No One", "No-One" and "None" can't be the whole name of a person or a thing without quotes, even after "the".
- "Others" and "Survivors" can't be the whole name of a person without quotes, even after "the". They can still be a thing's.
- "Jointly", "in trust", "for life", "per stirpes" and "per capita" are part of a name if the name goes on after them, as in "my shares in Trust Bank". Going on with "for", "with", "in", "until", "equally" or "instead", as in "in trust for Ann", is still a matter for the lawyer. A name that ends in one, such as "Water For Life", needs quotes.
- "Equally" or "in equal shares" with "the others" or "the survivors" is refused with its own hint, even after a comma or "instead". Where the others can't stand at all, as in a gift, a last resort or a list of names, the hint is still the one about names.
- A share can go "equally to" named substitutes or the remainder, as a gift can. Like "everything" and "the remainder", their other names can't be listed as things that I own, or have money taken from them.
- "Her share" includes what she'd get as someone else's substitute. "Her share of my savings" is only what she'd get from gifts of the savings, and not through the remainder.
- A share that's sent from the remainder back to the remainder is a circle.
- Parts of one share that reach the same absent person through the same people go on together, and a gap of theirs stands beside all of their sentences. Each part still has its own "others".
- A share that passes the limit on routes counts as an estimate only if some of it goes to nobody. The status line then warns even if only the margin shows that share. A listed gap is an estimate if any share of one of its things is.
- The warnings about estimates have rows of their own, wrap on a narrow screen, and stay in sight while the patterns or an item in full are showing.
- A sum of money is a fraction of what the thing is said to be worth, in the same currency. A gift in another currency isn't counted, and its hint gives the worth's sign. Nor is one from a worth of 0, whose hint says to replace that worth. Shares are exact, and money that's rounded to a cent says "about".
- A name in quotes straight after a thing with a worth needs "my", "our" or "the" outside the quotes. Words there that can't be a thing at all get the hint about naming one.
- If a thing's worth is given more than once, none of the sentences that give it is counted.
- A gap is listed under the fewest absences that cause it. The margin shows three for each sentence, and the list of gaps has them all. One that no sentence causes stands beside the last line.
- A circle of three or more absences is listed by the way in that takes the fewest, with what it loses under just those absences. The people on the way in aren't part of it, so separate circles behind one first choice are each listed.
- A very large or tangled text is surveyed between keys. Its gaps appear when that's done, and the status line shows the progress.
- A substitute for someone whom no gift or chain of substitutes leads to draws a warning and still counts. So does a gift of the rest of a thing when there's none, or of the remainder when everything is given and no share can be sent there. The status line names those lines too.
- There's no rest of a thing if its other gifts come to the whole, or to more. Where a sentence has several gifts, each empty one's warning names its thing, or the remainder.
- A sentence about "anyone" draws that warning only if it's about a thing, or the remainder, of which there's no gift. A sentence whose absent people are all only a last resort draws one that says it isn't used. Neither is about spelling.
- Marks of absence aren't saved.
- The text is saved within a second of a change, and at the end. If it can't be, the top row says so, and on quitting the exit code is 1. Ctrl-C, SIGTERM and a closed terminal are ignored during the last save and the copy.
- A copy's name is taken if anything has it, even a folder, a broken link or a copy of the same text. Copies are never read or removed.
- Another program's change to the file, or its removal, is noticed at the next save: after a change, at Ctrl-S or at the end. My text then counts as not saved, even if I haven't changed it.
- A new file can be read only by its owner. A file that isn't UTF-8 is refused, and an edited one is saved with LF for every line break. An unedited one is left alone.
