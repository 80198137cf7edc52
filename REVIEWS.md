# Reviews

The three bugs below have been mended, and direction marks are now dropped. NOTES.md and README.md have the rules as the owner settled them.

## 2027-01-08, of a86f1e8
One bug was found. Each case below was run against the server, and begins as the ticket's do: a fee of 450, with Dr. Di Lee at 1 Elm St / Bath finished as lettering 1, and Ms. Cy Fox at 2 Oak Rd / York as lettering 2. To "ink" is to start and finish.

### Bug: a start that's withdrawn after a ruin gets the ruined envelope charged
1. Join Cy's household into Di's, and ink it as lettering 3. That charges 450.
2. Correct the address to 9 Ash Way / Hull. Another 450 is pending.
3. Start that redo, as lettering 4.
4. Ruin 3.
5. Withdraw 4.

**The right answer** is `to_letter`, with 450 charged and nothing pending. NOTES.md says that a withdrawn lettering counts as never started, and that a set-aside lettering that's ruined waives the charge if it's a pending redo's old wording. README.md says that lettering it again is free, even if its guests have an older spare that's unpaid. The program gives that answer if 3 and 5 are left out, or if 5 comes before 4.

**The program** has the envelope as `to_redo`, with 450 pending. The old wording is Cy's York envelope, and the cause is the join, which the couple has paid for once already. Putting the address back to 1 Elm St / Bath doesn't cancel it, though the envelope then reads exactly as the ruined one. Inking it brings the charges to 900, where 450 is right.

It needs no join. Correct Di's address to Hull and ink it (3), put it back to Bath, and correct it to 4 Yew Ln / Ely. Start that (4), ruin 1, and withdraw 4. Then 450 is pending, and still is when the address is back at Bath. Without the withdrawn start, nothing is.

### For the owner to decide
README.md or NOTES.md gives each of these, and the program does as they say. Each could surprise someone.
- **Going back to a spare that she ruined costs the couple 450.** Correct Di's address to Hull and ink it. Ruin 1, and put the address back. It's a redo, and would have been free but for the accident. This is the open question in NOTES.md.
- **A join stays a redo when one of its two letterings is ruined.** Join Cy into Di, and ruin 1 or 2. 450 is still pending, for the other one, though she had one envelope to letter again anyway.
- **A reversed typo can cost 450, for an envelope that was never lettered for them.** Remove Di's household, and add Dr. Di Lee at 3 Elm St / Bath, which is free. Correct that to 1 Elm St, and back to 3 Elm St. It's now a redo.
- **A spare that two duplicates borrow leaves a redo after every edit is undone.** Remove Di's household, and add three of Dr. Di Lee at Hull. Move the first to 1 Elm St / Bath and on to Ely, the second to 1 Elm St / Bath and back to Hull, and the first back to Hull. 450 is pending.
- **Typing a household in again avoids the fee.** Remove Di's, and add her at 3 Elm St / Bath. Lettering 1 is wasted, and nothing is pending.

### What else was tried, with no bug found
- About 20,000 random weddings over HTTP, half with namesakes, duplicates and families. None got a 500, and no ruin raised the pending total. They also compared a wedding with a twin that had no ruin, or no withdrawn start, and reversed up to five edits with ruins in between. That found the bug above. The other differences all had namesakes. The shorter ones were read, and came from a spare passing between households as NOTES.md allows.
- The ruin route with the couple's token, another couple's and a stranger's, with odd ids, sent twice, and with a reused `Idempotency-Key`.
- 100 races of two ruins, two starts, an edit and a read, and a restart between a ruin and its free lettering.
- Names and addresses with accents, emoji, invisible marks, control characters and SQL's quoting, and at the length limit.
- 2,000 inked households, and 600 duplicates with and without a family name, each with 120 ruins and a change of format and back. None of those took as long as a second.

Weddings that an older build saved weren't tried, and which edit is blamed was only checked in the examples.

## 2027-01-08, a second review, of cef971d
This looked where the one above didn't: at weddings that older builds saved, and at which edit is blamed. Two small bugs were found. The code is the same, so the bug above is still open, and is worse than either. Each case was run against the server, and begins as those above do.

### Bug: in an old wedding, a ruin cancels the redo of another household's lettering
It needs a join that was saved by a build from before the migration `add_custody`, such as b658548.
1. On that build, correct Di's address to 9 Ash Way / Hull.
2. Join Cy's household into Di's.
3. Run this build on that database. 450 is pending.
4. Ruin 2, which is Cy's.

**The right answer** is `to_redo`, with 450 still pending for lettering 1, caused by the new address. The couple wasted that one, and it isn't ruined. NOTES.md waives only the spares that the ruined lettering's people had from before, and says that any other makes a redo, "as when an inked household joins it". The program gives that answer if 1 and 2 are done on this build, or on 7a0c3e8.

**The program** has the envelope as `to_letter`, with nothing pending, though lettering 1 is still set aside and unpaid. Inking it charges nothing, so she loses 450.

### Bug: an invisible mark makes a redo if its word has a sign such as ° or №
1. Add Mr. Ed Roe at N°5 Rue Haute / Lyon, and ink it.
2. Correct his address to `["N°5\u200d Rue Haute", "Lyon"]`, which is the same but for a zero-width joiner.

**The right answer** is `finished`, with nothing pending. NOTES.md says that invisible marks never cause a redo, except in a word that has an emoji, or a letter that isn't Latin, Greek or Cyrillic. This word has neither. With "No5" for "N°5", nothing is pending.

**The program** has it as `to_redo`, with 450 pending, and an old and a new wording that look the same. It does that for `№5\u200c` too.

### For the owner to decide
- **An old wedding can blame an address edit that was undone.** On b658548, correct Di's address to 1 Elm St / Hull, and then to 3 Elm St / Bath. This build blames the change to Hull, as README.md warns. In a new wedding it blames the second edit. The amount is the same.
- **Some invisible marks are refused, where others are tidied.** A pasted line that's wrapped in direction marks, as in `\u202a1 Elm St\u202c`, is a 400: "must be 1 to 100 printable characters". It costs nothing, but the couple can't see what's wrong with it.

### What else was tried, with no bug found
- 1,200 random weddings saved by each of five older builds: b91a06b, dfd2f9e, b658548, 7a0c3e8 and b0568ac. Each was opened by this build, and compared with a twin that was made on it, through up to ten more edits, starts and ruins. None got a 500 or had other wording, and those of the two latest builds never differed. Four from each of the other three had different totals, which found the first bug. The rest of the differences were in a redo's cause or old wording, or in which duplicate had the ink. Nine were read, and README.md's notes on old weddings allow for them.
- 10,000 random weddings on this build, half with ruins and a third with duplicates. An edit that changed nothing never changed the bill. A start never changed another envelope's status or cause, or the sum of what's charged and pending.
- In those without duplicates, each pending redo's cause came after its ink was last right, and changed something that still differed. That it was the earliest such edit wasn't checked. Adding a guest or a household, or dividing one, and then reversing that, changed a cause three times. Two were read, and follow README.md's rule.
- 17 kills of a busy server, while four callers edited one wedding and retried on a second server with the same `Idempotency-Key`. Each of 9,870 edits was made once, and none of about 15,000 reads of the bill showed half an edit.
- One `Idempotency-Key` across weddings and across a new token, odd wedding ids, names, fees and pages, and misspelled or repeated fields.
- 2,000 guests in households of 50, with 250 pairs, started in five formats. One household inked 400 times, with 100 ruins. The bills were right, and each edit or read that was timed took under 0.2 s.
