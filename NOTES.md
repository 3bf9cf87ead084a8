# Notes

## Open questions about the spec
- **Is "Okoro, Ben" doubtful?** A single-word name is valid, so it may be two people, as "Plato, Aristotle" is. It's read as one, and the other reading is returned too.
- **Do braces stay in the output?** Spelling is never changed, so they stay in a name's text and parts. The sorting form leaves them out, or it would sort under "{".
- **Which part does a single-word name get?** The family name, since that's what it sorts under.

## What must always hold
1. No word of a name is lost or repeated: each lands in exactly one part of exactly one name.
2. Spelling, accents and capitalization come back as they went in.
3. Text in braces is never split.
4. A single word is a valid name.
5. If the conventions allow another reading, it's returned too.
6. A byline is refused only if its braces don't pair up.
