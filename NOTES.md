# Notes

## Open questions about the spec
- **Does a gift that fails fall into the remainder?** In law it usually does, but that's a legal default. Here it's a gap, unless a sentence sends it there. Nor do the others who share a gift take an absent person's part.
- **Who gets property that's promised more than once over?** Nobody. Preferring the later sentence, or cutting every gift down, would be a default, so all of that property is unassigned until the sentences agree, whoever is absent.
- **What if two substitute sentences cover the same share?** One that names more absent people, or one piece of property, is read as an exception to a broader one. If neither is narrower in that way, both count, and the share may be promised twice.
- **How much of a share does a circle lose?** Only the part that would come back to someone it has already passed through. What the same sentences send to people who are present still reaches them.

## Rules that must always hold
1. For each thing I own, what people get and what nobody gets add up to exactly the whole.
2. Nobody gets anything unless a sentence of mine names them for it.
3. Someone who is absent gets nothing.
4. A circle of substitutes is shown as a gap, and never hangs the editor.
5. If one or two absences would leave something to nobody, or promise it twice, I'm told so beside the sentences that cause it.
6. A sentence that the editor can't read is pointed out, and never guessed at.
7. What I type isn't lost, and doesn't silently overwrite someone else's changes to the file.
