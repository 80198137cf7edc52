# Notes
README.md explains the words that these rules use, such as lettering, spare, duplicate and waiver.

## Rules that must always hold
1. Every invited guest is on exactly one current envelope.
2. A guest's name is written whole on one line, in the wedding's style, unless the couple chose a pair's form or a family name that covers them. Then that is whole on one line.
3. An envelope counts as lettered only if the ink says exactly what it should say now.
4. Nothing is lettered again while an inked envelope with the right wording is spare, so reversing an edit cancels an unstarted redo.
5. A couple pays at most once for each wasted envelope, and sees the edit that caused the charge.
6. A couple sees and changes only their own wedding, and only the calligrapher says what's inked.
7. A pending redo names an edit whose change is still on the envelope, and never one that the couple has undone, even one that changed a single line of an address or swapped two. README.md says which, and what's different for edits that an older build saved.
8. A started redo's cause never changes.
9. Once a couple's token has been replaced, it changes nothing and shows nothing newer, even in a request that had already begun.
10. A duplicate household never makes a reversed edit cost anything, if nothing was started in between. The limit is that a spare remembers only its latest loan. So if one duplicate borrows it and is edited again, which is a redo, and another then borrows it too, the first keeps that redo even if it's put back as it was.
11. Once a lettering is finished, it stays on record as finished, and so any charge for it stays too.
12. A guest is in one pair at most, and a pair never puts anyone on another household's envelope.
13. Moving, joining and dividing never make, end or alter a pair, so reversing them cancels an unstarted redo.
14. A ruined lettering never counts as an envelope's ink, and is never a spare. It stays ruined.
15. Ruining a lettering never raises what the couple owes or has pending, and changes no charge that's already made.
16. A start that she withdraws counts as never made, so it never leaves the couple paying for a ruin. The limit is that a duplicate isn't waiting while its start stands. If an edit passes a lettering to another duplicate in that time, that one keeps it when the start is withdrawn, or has the waiver if it's ruined. So the first is still any redo that it was before the start, though it might have been spared that without the start or the ruin.
17. An invisible mark never causes a redo, except in a word with an emoji or a letter of another script, or where an older build saved it. The rule on marks below says just which are kept.

## Other rules
### The list
- A household ends when its last guest leaves, and its family name ends with it.
- Removing a household ends its guests' pairs, even with guests elsewhere.
- A pair that doesn't show can be unpaired, and keeps its guests from pairing with others. Its order and form can't be set until it shows again.
- A `family_name` that's left out of an edit is null, so `set_family_name` without one clears it. `list` leaves it out for a household that has none.

### Wording
- Guests who aren't written in a pair are listed adults first, and then in the alphabetical order of how they're written, as in "Ann, Bo and Cy". A letter with an accent comes after Z, as in "Bo, Zoe and Émile".
- A line break takes the place of a comma, and "and" goes with the last name or on a line of its own. A pair that's written as `separate` is two names, and can break between them, whatever form was chosen.
- An address keeps the couple's own lines, and each wraps at spaces.
- Two family names are the same only if they're spelled the same, capitals included. Two guests with no family name don't have the same one, so Mr. Al and Mrs. Di are written as `separate` in any form.
- Capitals, punctuation and line breaks count as wording, so a new line width redoes just the inked envelopes whose breaks move. Spacing and the way that an accent is encoded are tidied, so they never cause a redo.
- Invisible marks are dropped from a name or a line as it's sent, and one with nothing else in it is refused. Direction marks, soft hyphens, zero-width spaces and word joiners always go. Any other mark is kept, and so counts as wording, in two places:
  - In a word with an emoji, or with a letter that isn't Latin, Greek or Cyrillic, since it can change how that's drawn. No other sign keeps one, such as ° or №, whatever its script. Nor do the few emoji that are also ordinary text, such as ‼, ↔, ℹ and a digit's keycap.
  - In a name or a line that an older build saved with it, and that she has inked. If she hasn't, it stays on the list until that name or line is next sent, which cancels any pending redo that it made.

### Redos
- An envelope that's waiting is a redo if a spare that hasn't been charged for was last its household's or one of its guests', unless a ruin has waived it. Each spare makes one redo at most. So joining two inked households is one redo, and removing a household is none. Dividing one is one redo and one first lettering, unless its guests have another spare that's unpaid.
- A wasted lettering that made no redo stays chargeable, since she did that work. So a divide after a redone join can be two redos, which both show the joined envelope.
- A started redo stays charged if its edit is reversed. Its lettering is used, at no more cost, if the couple goes back to that wording, unless it's ruined.
- Unless the old lettering has been ruined, reversing an edit makes a redo in one case. If an edit gives a guest the exact wording of someone else's spare, that becomes their inked envelope, and any later change to it is a redo, even back to what they had.

### Duplicates
Two families with the same name and address are duplicates whoever is in them. While one is waiting, ink only passes between households as follows. In either case it isn't given back if she has since started another envelope for the guests who had it.
- The one that's waiting gets another's lettering when that one is edited or removed, and gives it back when that's reversed. An inked family that joins its duplicate has its lettering back when just its guests are divided out again.
- If an edit gives one of them the wording of someone else's spare, it only borrows that. The spare goes back to its owner when the duplicates read the same again. If several spares have that wording, it takes one that it has had before.

### Ruins
- An envelope whose lettering is ruined takes a spare with its wording, if there is one. It never takes the lettering that a duplicate is using.
- A ruin waives the charge for one envelope, until she starts it again: the ruined lettering's household's, or else its guests'.
  - That envelope is free while it reads as the ruined one did. With other wording, the spares that they had from before don't make it a redo, but any other does, as when an inked household joins it. So a join is still a redo when only one of its two letterings is ruined.
  - If an edit puts one of those waived spares back in use, wasting it is a redo again, unless they go back to the wording that they had just before, or to the ruined one's.
  - A spare that's ruined waives the same, if it's a pending redo's old wording, or if she has started no other for its guests since. So going back to the wording of one that was ruined after its redo was started is a redo, since that edit wastes a good lettering.
  - If duplicates have had the ruined lettering in turn, each that could have had it back has a waiver. A duplicate that's a redo stays one while the ruined lettering's household still has that wording.
