# Notes

## Open questions for the owner
The spec is silent on each of these. The answer given is what the program does.
- **Do line breaks count as wording?** Yes. A new line width redoes the inked envelopes whose breaks move, and no others.
- **What if a name is wider than the line?** It stays whole on a line of its own, and the envelope is marked too wide. The calligrapher has to say that she accepts that before she can start it.
- **Is an envelope inked once it's started, or only once it's finished?** Once it's started. So an edit to a half-written envelope causes a redo, and a redo is charged when it's started.
- **Is dividing an inked household one redo or two?** One. One envelope was wasted, and the other household's is a first lettering.
- **Is there more than one calligrapher?** No. One server has one calligrapher, and any number of weddings.

## Rules that must always hold
1. Every invited guest is on exactly one current envelope.
2. No name is shortened or split across lines.
3. An envelope counts as lettered only if the ink says exactly what it should say now.
4. Nothing is lettered again while an inked envelope with the right wording is spare, so reversing an edit cancels an unstarted redo.
5. A couple pays at most once for each wasted envelope, and sees the edit that caused the charge.
6. A couple sees and changes only their own wedding, and only the calligrapher says what's inked.
