# Reviews

## 2027-01-08, at bbd7c55
I found two small bugs. I found no lost answer, uneven group or wrong count, and no reply that gave anyone a wording that they shouldn't have.

**What I tried,** on the built server and in Chromium, except where it says otherwise:
- 80 people starting and answering together, with two handovers racing and the server killed partway. A deadline that passed while the server was down, just after a handover. Closing with 100,000 starters and eight choices, in a test of the count and the rules.
- Handing over and back with editors and pages left open, two edits that clash, and Back after signing out. Outages and random presses, in scenes.
- Odd addresses, inviting or withdrawing an account that's in use, and two admins demoting each other at once.
- Deadlines in the years 0 and 10000 and in the hour that the clocks repeat, 64-bit choice ids, and text with line breaks, markup, formulas and invisible marks.
- The chart at widths of 320 and 1,280, the CSV, and the editor's gap for 20 to 100,000 places.

### Bugs
**1. Offline, an open survey's page prints the wordings that its researcher typed, without their asking.**
- Input: Rita goes to the page of her open survey, which nobody has started, and presses Edit. She changes the wordings to "Too much on handouts?" and "Too much on charity?". Her device goes offline. She presses Save and then the browser's Back, and waits half a minute.
- Right answer: neither wording shows at the survey's address until she presses Show the question, since that page may be on a projector. NOTES.md says so in rule 16, and in "While the question is hidden, so is any typing that a notice would quote". It does hide this typing when she's online.
- What it did: the editor stayed in view for about 30 seconds, at the survey's address. The page then said "The server can't be reached", and "This page has changed, and your text may not have been saved. You had typed: “Too much on handouts? Too much on charity?”" In a scene, that stayed until the network came back. It didn't happen when the server was stopped and the device stayed online.

**2. Two wordings, or two choices, that differ only by an invisible mark are accepted.**
- Input: in New survey, wording A is `Is it fair?`, and wording B is the same between U+202A and U+202C, which are direction marks that can come with pasted text. The choices are `Yes`, and `Yes` followed by U+202C. Press Save draft, and open it.
- Right answer: it's refused, as it is with U+200B. NOTES.md says that the wordings and choices have to differ, and that "Spacing and invisible marks don't count as a difference".
- What it did: it saved and opened the survey. Both groups read the same question, and a participant is offered "Yes" and "Yes". The server also takes U+2066, U+2069, U+061C, U+2063 and U+034F as a difference, and takes any one of these seven marks as a whole title.

### For the owner to decide
Each of these follows the ticket, README.md or NOTES.md, but could hurt someone. I saw each happen.
1. **A handover can put a colleague's name on a survey for good.** Rita handed Ravi a started survey seconds before its deadline. The results name only Ravi, who never agreed to it, and can neither hand it back nor delete it. Should the results also say who wrote it?
2. **A handover can bar a colleague from taking part.** Rita handed Ravi a draft, and he handed it straight back without looking at it. Once she had opened it, he was refused a start.
3. **After a handover, My surveys can quote a wording.** If Rita has a refused edit that her survey's page is hiding, Hand it over takes her to My surveys, which prints it. The survey is still open, and that screen may still be on the projector. (This one was in a scene.)
4. **A refused handover tells the giver that a colleague has started the survey.** Nothing else tells a researcher who is taking part.
5. **A disabled researcher's surveys can't be handed over by anyone.** An open one goes on taking people, and an admin can only close it.
6. **The lists don't say "Stopped early".** A survey that was closed with 80 of 100 places taken is listed just as "The wording moved “Yes” by 100 points".
7. **A few people's wordings and answers can be worked out.** Bob saw that one person had started, knew that it was Ann, and started next. So she had the other wording, and its totals were then her answer.
8. **A second address gives someone both wordings.** ann@example.com and a.nn@example.com each joined, started one after the other, and got different wordings.

## 2027-01-08, at 4f7c1ff
This second review looked where the first didn't. I found four bugs, of which the last two are small. I found no uneven group or wrong count. The code hasn't changed since the first review, and I didn't try its findings again.

**What I tried,** on the built server and in Chromium:
- Two people at one computer, sessions that end in the middle of something, two unsaved surveys at once, and an unsaved edit that meets a colleague's after a handover and back.
- Double presses, Back or someone's start during a confirmation, and an answer sent in a 45-second outage.
- Places typed in three locales, deadlines in six time zones, a zone that changes during an edit, Hebrew text, and dark and high-contrast colors.
- 602 people joining, starting and answering while 601 of them polled for changes. 500 sign-ins, 3,000 invitations, and 300 surveys with one deadline.
- A mail relay that's slow, refuses or hangs, and a kill while mail is going out. Reset links and invitations around a disabling, and ADMIN_EMAIL set to an address that's in use.
- Two servers on one data folder, and each file of saved state cut short, altered or removed.

### Bugs
**1. Unsaved work in the editor is erased when a session ends, though its researcher never signed out.**
- Input: Rita types a title, two wordings and two choices in New survey, and doesn't save. She changes her password on another device. Back on the first, she reloads or reopens New survey, and signs in.
- Right answer: her work is there. NOTES.md says that it "stays on the device until it's saved or discarded, or its researcher signs out". It is kept if she signs in again without reloading.
- What it did: every field was empty, and the page said only "Your last change may not have been saved before you left. Please check." In a scene, the same happened with no change of password, when her session reached its end 30 days after she signed in. Every session ends then, however much it's used.

**2. A wording in a right-to-left language is shown with its words out of order.**
- Input: wording A is `האם Google טובה יותר?` ("Is Google better?"), and wording B is `האם גוגל טובה יותר?`, which spells the name in Hebrew. Two people start it.
- Right answer: each reads the four words in the order that they were written, from the right, and then the question mark. Otherwise the gap measures a garbled question, and not the change that the researcher made.
- What it did: from the right, group A got the question mark and then words 3, 4, 2 and 1. Group B got the question mark and then words 1, 2, 3 and 4. The results page also puts such a wording out of order. And the card of an open survey by שרה כהן has her name in the middle of its count, between "40 ·" and "started".

**3. In high-contrast colors, the chart marks every gap as one that could be chance.**
- Input: close a survey whose main outcome has 4 of A's 20 answers and 17 of B's 20. Look at its results with forced colors, as Windows's contrast themes set. I used Chromium's emulation of `forced-colors: active`.
- Right answer: the dot for +65 is filled, and has its line. The key under the chart says "A dot is filled if its line stays clear of zero and each group has at least 10 people."
- What it did: every dot was hollow, including those for +65, +85 and −65, which are all clear. The bars, the ranges' lines and the zero mark weren't drawn. The numbers and the finding were right.

**4. An admin whose address has an accented domain can't sign in.**
- Input: start the server with `ADMIN_EMAIL=admin@müller.example`. In Chromium, sign in with that address and its password.
- Right answer: they're signed in, as README.md says, or else the server refuses the address when it starts.
- What it did: it added the admin, and the page said "Those details don't match an account." The same address and password work when they're sent straight to the server.

### For the owner to decide
None of these breaks a written rule, but each could hurt someone. I saw each happen.
1. **Disabling an admin leaves their invitations working.** Al invited a spare address as an admin, and was then disabled. Its link still made a working admin. Should disabling someone end the invitations that they sent?
2. **An invitation that the mail relay refuses looks like one that was sent.** Inviting succeeded, though the relay answered 550 and no mail went. By NOTES.md that invitation holds its mailbox, and someone who is invited and tries to join is told to use their link. Should People show that it wasn't delivered?
3. **A projector that's offline keeps showing both wordings after the survey opens.** README.md names this gap. Rita's draft page had been offline for 30 seconds when she opened the survey from another device. Half a minute later it still had both wordings and "only you can see it", with a notice that it was out of date. Should the question be hidden whenever that notice shows?
4. **After a crash, a data file that's been cut short is accepted.** I killed the server and cut data/state.1 at four places. Each time it started, even with DATA_THERE=1, and a closed survey with 20 answers had gone. It logged a warning for three of the cuts, and nothing for the other. After a clean stop it refused all four. This is the store's own behavior, so it's a reason to keep the backups that README.md describes.
5. **An address with an accent before the @ can't join.** The form refuses éva@example.com, though the server accepts an invitation for it. Should such addresses work?
