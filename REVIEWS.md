# Reviews

## 2027-01-08, at bbd7c55
I found two small bugs. I found no lost answer, uneven group or wrong count, and no reply that gave anyone a wording that they shouldn't have.

**What I tried,** on the built server and in Chromium, except where it says otherwise:
- 80 people starting and answering together, with two handovers racing and the server killed partway. A deadline that passed while the server was down, just after a handover. Closing with 100,000 starters and eight choices, in a test of the count and the rules.
- Handing over and back with editors and pages left open, two edits that clash, and Back after signing out. Outages and random presses, in scenes.
- Odd addresses, inviting or withdrawing an account that's in use, and two admins demoting each other at once.
- Deadlines in the years 0 and 10000 and in the hour that the clocks repeat, 64-bit choice ids, and text with line breaks, markup, formulas and invisible marks.
- The chart at widths of 320 and 1,280, the CSV, and the editor's gap for 20 to 100,000 places.

### Bugs
**1. Offline, an open survey's page prints the wordings that its researcher typed, without their asking.**
- Input: Rita goes to the page of her open survey, which nobody has started, and presses Edit. She changes the wordings to "Too much on handouts?" and "Too much on charity?". Her device goes offline. She presses Save and then the browser's Back, and waits half a minute.
- Right answer: neither wording shows at the survey's address until she presses Show the question, since that page may be on a projector. NOTES.md says so in rule 16, and in "While the question is hidden, so is any typing that a notice would quote". It does hide this typing when she's online.
- What it did: the editor stayed in view for about 30 seconds, at the survey's address. The page then said "The server can't be reached", and "This page has changed, and your text may not have been saved. You had typed: “Too much on handouts? Too much on charity?”" In a scene, that stayed until the network came back. It didn't happen when the server was stopped and the device stayed online.

**2. Two wordings, or two choices, that differ only by an invisible mark are accepted.**
- Input: in New survey, wording A is `Is it fair?`, and wording B is the same between U+202A and U+202C, which are direction marks that can come with pasted text. The choices are `Yes`, and `Yes` followed by U+202C. Press Save draft, and open it.
- Right answer: it's refused, as it is with U+200B. NOTES.md says that the wordings and choices have to differ, and that "Spacing and invisible marks don't count as a difference".
- What it did: it saved and opened the survey. Both groups read the same question, and a participant is offered "Yes" and "Yes". The server also takes U+2066, U+2069, U+061C, U+2063 and U+034F as a difference, and takes any one of these seven marks as a whole title.

### For the owner to decide
Each of these follows the ticket, README.md or NOTES.md, but could hurt someone. I saw each happen.
1. **A handover can put a colleague's name on a survey for good.** Rita handed Ravi a started survey seconds before its deadline. The results name only Ravi, who never agreed to it, and can neither hand it back nor delete it. Should the results also say who wrote it?
2. **A handover can bar a colleague from taking part.** Rita handed Ravi a draft, and he handed it straight back without looking at it. Once she had opened it, he was refused a start.
3. **After a handover, My surveys can quote a wording.** If Rita has a refused edit that her survey's page is hiding, Hand it over takes her to My surveys, which prints it. The survey is still open, and that screen may still be on the projector. (This one was in a scene.)
4. **A refused handover tells the giver that a colleague has started the survey.** Nothing else tells a researcher who is taking part.
5. **A disabled researcher's surveys can't be handed over by anyone.** An open one goes on taking people, and an admin can only close it.
6. **The lists don't say "Stopped early".** A survey that was closed with 80 of 100 places taken is listed just as "The wording moved “Yes” by 100 points".
7. **A few people's wordings and answers can be worked out.** Bob saw that one person had started, knew that it was Ann, and started next. So she had the other wording, and its totals were then her answer.
8. **A second address gives someone both wordings.** ann@example.com and a.nn@example.com each joined, started one after the other, and got different wordings.
