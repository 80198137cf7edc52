# Notes

## Open questions for the owner
The answer given is what the program does.
- **Should a mark count beside the few emoji that are also ordinary text, such as ‼, ↔, ℹ and a digit's keycap?** No, it's tidied, as it always has been. Counting it would make a redo when a couple sends a line again that's already inked without it.
- **Should the marks that an older build saved in a list be dropped, where she hadn't inked them?** No, since only the couple changes a list. They go when that name or line is next sent, which cancels any pending redo that they made. If she inks them first, they count.

## Rules that must always hold
1. Every invited guest is on exactly one current envelope.
2. A guest's name is written whole on one line, in the wedding's style, unless the couple chose a pair's form or a family name that covers them. Then that is whole on one line.
3. An envelope counts as lettered only if the ink says exactly what it should say now.
4. Nothing is lettered again while an inked envelope with the right wording is spare, so reversing an edit cancels an unstarted redo.
5. A couple pays at most once for each wasted envelope, and sees the edit that caused the charge.
6. A couple sees and changes only their own wedding, and only the calligrapher says what's inked.
7. A pending redo names an edit whose change is still on the envelope, and never one that the couple has undone, even one that changed a single line of an address. A new order is undone when its lines are swapped back, though others are still swapped. README.md says which, and what's different for edits that an older build saved.
8. A started redo's cause never changes.
9. Once a couple's token has been replaced, it changes nothing and shows nothing newer, even in a request that had already begun.
10. A duplicate household never makes a reversed edit cost anything, if nothing was started in between. The limit is that a spare remembers only its latest loan. So if one duplicate borrows it and is edited again, which is a redo, and another then borrows it too, the first keeps that redo even if it's put back as it was.
11. Once a lettering is finished, it stays on record as finished, and so any charge for it stays too.
12. A guest is in one pair at most, and a pair never puts anyone on another household's envelope.
13. Moving, joining and dividing never make, end or alter a pair, so reversing them cancels an unstarted redo.
14. A ruined lettering never counts as an envelope's ink, and is never a spare. It stays ruined.
15. Ruining a lettering never raises what the couple owes or has pending, and changes no charge that's already made.
16. A start that she withdraws never leaves the couple paying for a ruin.
17. An invisible mark never causes a redo, except in a word with an emoji or a letter of another script, or where an older build let her ink it.

## Other rules
- One server has one calligrapher, and any number of weddings.
- Line breaks count as wording. A new line width redoes the inked envelopes whose breaks move, and no others.
- A name that's wider than the line stays whole on a line of its own, and the envelope is marked too wide. The calligrapher has to say that she accepts that before she can start it.
- An envelope is inked once it's started. So an edit to a half-written envelope causes a redo, and a redo is charged when it's started.
- Dividing an inked household is one redo. One envelope was wasted, and the other household's is a first lettering, unless its guests have another spare that's unpaid.
- Unless the old lettering has been ruined, reversing an edit makes a redo in one case. If an edit gives a guest the exact wording of someone else's spare lettering, that becomes their inked envelope, and any later change to it is a redo, even back to what they had. A household with a duplicate, where either is waiting for ink, only borrows the spare. It goes back to its owner when they read the same again, unless she has started another envelope for the owner's guests since. If several spares have that wording, it takes one that it has had before.
- A new wedding's format is `formal`, 36 characters wide. Its fee for a redo never changes.
- Guests who aren't written in a pair are listed adults first, and then in the alphabetical order of how they're written, as in "Ann, Bo and Cy". A letter with an accent comes after Z, as in "Bo, Zoe and Émile".
- A line break takes the place of a comma, and "and" goes with the last name or on a line of its own.
- Two family names are the same only if they're spelled the same, capitals included. Two guests with no family name don't have the same one, so Mr. Al and Mrs. Di are written as `separate` in any form.
- A pair or a family name that's only on the ink still hides a change. With "The Smith Family" inked, changing the address, adding Amy, clearing the name and putting the address back blames the clearing.
- A pair that's written as `separate` is two names, and can break between them, whatever form was chosen.
- A pair that doesn't show can be unpaired, and keeps its guests from pairing with others. Its order and form can't be set until it shows again.
- Removing a household ends its guests' pairs, even with guests elsewhere.
- A `family_name` that's left out of an edit is null, so `set_family_name` without one clears it. `list` leaves it out for a household that has none.
- An address keeps the couple's own lines, and each wraps at spaces.
- Spacing, invisible marks and the way that an accent is encoded are tidied, so they never cause a redo. Capitals and punctuation do.
- Most invisible marks are kept, and so count as wording, in a word that has an emoji or a letter that isn't Latin, Greek or Cyrillic, since they can change how it's drawn. Any other sign, such as ° or №, keeps none, whatever its script. They're also kept in a name or a line that an older build let her ink with them.
- Direction marks are dropped from every word, in any script. A name or a line with nothing else in it is refused.
- A household ends when its last guest leaves, and its family name ends with it.
- An envelope is a redo if a spare lettering that hasn't been charged for was last its household's or one of its guests', unless a ruin has waived it. So joining two inked households is one redo, and removing a household is none.
- A wasted lettering that made no redo stays chargeable, since she did that work. So a divide after a redone join can be two redos, which both show the joined envelope.
- A household that's removed, and typed in again with other wording, is a first lettering, since the list can't say that they're the same people.
- Two households with the same wording need an envelope each. If one is waiting, it gets the other's lettering when that one is edited or removed, and gives it back when that's reversed. It keeps it if she has started another envelope for that one's guests in between.
- Two families with the same name and address are duplicates, whoever is in them. If the inked one joins the other, it has its lettering back when just its guests are divided out again.
- A started redo stays charged if its edit is reversed. Its lettering is used, at no more cost, if the couple goes back to that wording, unless it's ruined.
- A withdrawn lettering counts as never started, so a ruin in the meantime waives what it would have without it. Any other start keeps its charge. One that's finished, or that has been charged for as wasted, can't be withdrawn.
- A duplicate isn't waiting while its start stands. If an edit passes a lettering to another duplicate in that time, that one keeps it when the start is withdrawn, or has the waiver if it's ruined. So the first is still any redo that it was before the start.
- An envelope whose lettering is ruined takes a spare with its wording, if there is one. It never takes the lettering that a duplicate is using.
- A ruin waives the charge for one envelope, until she starts it again: the ruined lettering's household, or else its guests'. That's free while it reads as the ruined one did. With other wording, the spares that they had from before don't make it a redo, but any other does, as when an inked household joins it.
- If an edit puts one of those waived spares back in use, wasting it is a redo again, unless they go back to the wording that they had just before, or to the ruined one's.
- A set-aside lettering that's ruined waives the same, if it's a pending redo's old wording, or if she has started no other for its guests since.
- Going back to the wording of a spare that was ruined after its redo was started is a redo, since that edit wastes a good lettering.
- A join is still a redo when only one of its two letterings is ruined.
- If duplicates have had the ruined lettering in turn, each that could have had it back has a waiver. A duplicate that's a redo stays one while the ruined lettering's household still has that wording.
