# Reviews

## 2027-01-08, of a86f1e8
One bug was found. Each case below was run against the server, and begins as the ticket's do: a fee of 450, with Dr. Di Lee at 1 Elm St / Bath finished as lettering 1, and Ms. Cy Fox at 2 Oak Rd / York as lettering 2. To "ink" is to start and finish.

### Bug: a start that's withdrawn after a ruin gets the ruined envelope charged
1. Join Cy's household into Di's, and ink it as lettering 3. That charges 450.
2. Correct the address to 9 Ash Way / Hull. Another 450 is pending.
3. Start that redo, as lettering 4.
4. Ruin 3.
5. Withdraw 4.

**The right answer** is `to_letter`, with 450 charged and nothing pending. NOTES.md says that a withdrawn lettering counts as never started, and that a set-aside lettering that's ruined waives the charge if it's a pending redo's old wording. README.md says that lettering it again is free, even if its guests have an older spare that's unpaid. The program gives that answer if 3 and 5 are left out, or if 5 comes before 4.

**The program** has the envelope as `to_redo`, with 450 pending. The old wording is Cy's York envelope, and the cause is the join, which the couple has paid for once already. Putting the address back to 1 Elm St / Bath doesn't cancel it, though the envelope then reads exactly as the ruined one. Inking it brings the charges to 900, where 450 is right.

It needs no join. Correct Di's address to Hull and ink it (3), put it back to Bath, and correct it to 4 Yew Ln / Ely. Start that (4), ruin 1, and withdraw 4. Then 450 is pending, and still is when the address is back at Bath. Without the withdrawn start, nothing is.

### For the owner to decide
README.md or NOTES.md gives each of these, and the program does as they say. Each could surprise someone.
- **Going back to a spare that she ruined costs the couple 450.** Correct Di's address to Hull and ink it. Ruin 1, and put the address back. It's a redo, and would have been free but for the accident. This is the open question in NOTES.md.
- **A join stays a redo when one of its two letterings is ruined.** Join Cy into Di, and ruin 1 or 2. 450 is still pending, for the other one, though she had one envelope to letter again anyway.
- **A reversed typo can cost 450, for an envelope that was never lettered for them.** Remove Di's household, and add Dr. Di Lee at 3 Elm St / Bath, which is free. Correct that to 1 Elm St, and back to 3 Elm St. It's now a redo.
- **A spare that two duplicates borrow leaves a redo after every edit is undone.** Remove Di's household, and add three of Dr. Di Lee at Hull. Move the first to 1 Elm St / Bath and on to Ely, the second to 1 Elm St / Bath and back to Hull, and the first back to Hull. 450 is pending.
- **Typing a household in again avoids the fee.** Remove Di's, and add her at 3 Elm St / Bath. Lettering 1 is wasted, and nothing is pending.

### What else was tried, with no bug found
- About 20,000 random weddings over HTTP, half with namesakes, duplicates and families. None got a 500, and no ruin raised the pending total. They also compared a wedding with a twin that had no ruin, or no withdrawn start, and reversed up to five edits with ruins in between. That found the bug above. The other differences all had namesakes. The shorter ones were read, and came from a spare passing between households as NOTES.md allows.
- The ruin route with the couple's token, another couple's and a stranger's, with odd ids, sent twice, and with a reused `Idempotency-Key`.
- 100 races of two ruins, two starts, an edit and a read, and a restart between a ruin and its free lettering.
- Names and addresses with accents, emoji, invisible marks, control characters and SQL's quoting, and at the length limit.
- 2,000 inked households, and 600 duplicates with and without a family name, each with 120 ruins and a change of format and back. None of those took as long as a second.

Weddings that an older build saved weren't tried, and which edit is blamed was only checked in the examples.
