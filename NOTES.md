# Notes

## Open questions
- Should a draft that was saved with look-alike wordings or choices be refused when it's opened? For now it opens, since text is checked only when it's saved.
- Should the server start if ADMIN_EMAIL isn't ASCII, but already has its account? For now it won't, until that setting is changed or removed. The account stays.

## Rules that always hold
1. A participant keeps the same wording on every visit.
2. Until a survey closes, only its researcher sees both wordings. A participant sees their own, and anyone else sees neither, even an admin. So the app has no wordings of its own, not even as examples.
3. The numbers given the two wordings never differ by more than one, even when people start together. When the groups are level, chance decides.
4. Once anyone has started a survey, its wordings, choices, title and introduction never change, no part of its plan is added, changed or removed, and it can't be deleted.
5. People start only for themselves, only while the survey is open, and never in a survey that is or ever was their own. Nobody who has started a survey becomes its researcher.
6. People answer only for themselves, after starting, while the survey is open, and with one of its choices.
7. An answer is final.
8. Only researchers write surveys, and only its own researcher edits, opens, deletes or hands over one. They or an admin may close it, and otherwise only its deadline does.
9. A survey goes from draft to open to closed, and never back. Once it has closed, its results never change.
10. Nobody sees how the answers are going before closing, not even the researcher. Until then the researcher gets only the totals who have started and answered, and never each group's.
11. Nobody is shown who got which wording, or who gave which answer, except their own. But results are never held back, so the totals can give an answer away if few people answer, or a whole group agrees. People are told that before Start.
12. The results count each starter once, in their own group, under the choice that they gave or as having abandoned it. Someone has abandoned it if they pressed Start and hadn't answered when it closed. Until then they can come back.
13. Everyone who is signed in sees a closed survey's results, whether or not they took part. A visitor sees nothing.
14. Joining or inviting never gives a mailbox a second account, even when two try together, or its account is invited or disabled. Two addresses are one mailbox if they match after ignoring case, and everything from the first "+" up to the "@".
15. Nobody but an admin disables or enables an account.
16. An open survey's page shows its researcher neither wording, and nothing of its main outcome, until they ask, on that visit.
17. Until a survey closes, nobody but its researcher learns anything of its main outcome, even whether it has one.
18. A main outcome takes in at least one of its survey's choices, and never all of them. If there is one, the finding rests on it alone.
19. A survey never has more starters than places, even when people start together. A place is never given back, and whoever has one can still answer when the survey is full.
20. From an open survey's deadline on, nobody starts, answers, edits or hands it over, even if the server was down. It closes by itself then, and never sooner, and its closing time is the deadline.
21. A survey has exactly one researcher at any moment, even when two handovers are sent together. Wherever these rules say "its researcher", they mean the one that it has now.
22. A handover leaves the survey's link, stage, question and plan as they were, and loses no answer. One that's refused changes nothing.
23. A survey is handed only to another researcher or admin, whose account is neither disabled nor still only invited, and never once it has closed.
24. Outside the editor, unsaved typing is never shown until its researcher asks, on any screen, even an error's.
25. People read a typed text in the order that it was written. It runs in the direction of its first letter, and never reorders the app's words around it.
26. The chart tells the same story in any colors. In forced colors too, every bar, range and zero mark is drawn, and just the clear gaps' dots are filled.
27. A new account's address is ASCII. Older accounts stay, whatever their addresses.

## Who may do what
| Who | May |
|-|-|
| A visitor | Join, sign in, or reset a password |
| A participant, which is anyone who joins | See the title, introduction, number of starters, places and deadline of each open survey, start it and answer it. See the results of every closed survey |
| A researcher | All of that, and write surveys. In their own, see how many have started and answered. See the list of people with their addresses, invite participants, and withdraw those invitations |
| An admin | All of that, give out roles, disable and enable accounts, and close any open survey |

## Other rules that people will notice
- Someone who is joining is told that their mailbox has an account only once they've brought the mailed code.
- Mail and signing in use an account's whole address. Older accounts that share a mailbox all work, and ADMIN_EMAIL may share one too.
- An address that isn't ASCII is refused before any mail goes, even if it already has an invitation.
- An invitation can be sent again to the same address. It holds its mailbox until it's withdrawn. Once it has been disabled, only an admin can withdraw it, since inviting them afresh would undo the disabling.
- A survey begins as a draft, which only its researcher can see. After it opens they can still edit or delete it, until someone starts.
- A survey's plan has three parts, each optional: a main outcome, places and a deadline.
- A main outcome's name has a choice's limits, and may be a choice's too. It follows its choices when they're renamed or moved, and a removed choice drops out.
- Places are an even number from 20 to 100,000. A full survey stays open. It offers a newcomer no Start, and comes after those that they've answered in their list.
- With places and a main outcome, the editor gives the gap that the study would find about four times in five: 280 divided by the square root of the places, rounded up.
- A deadline is entered and shown in the device's time zone, which is named. A time that the clocks skip in spring is taken as an hour later. A draft may hold one that has passed, and never closes. Opening it, or saving an edit to an open survey, takes a deadline that's still ahead, or none.
- The results are up within a minute of the deadline, or of the server's coming back.
- The editor has a tip on each of three kinds of change, with its source: a loaded label, a gain or a loss, and an anchoring number.
- An open survey's page hides the choices and introduction along with the wordings, from the moment that the draft is opened, in any tab. Its title, totals and buttons stay in view. Showing the question lasts in that tab, for that survey, until it's hidden again or the page is reloaded or left.
- The editor goes out of view as soon as it's left, even if the next screen can't load. If its save then fails, a notice says that the typing may not have been saved, with a button to show it. A reason for refusing the edit is hidden in the same way if it mentions a choice or the main outcome.
- That button, or Show the question, shows the notices that are there then, until they're hidden again or the screen is left. Another survey's editor, or an error at the editor's address, counts as outside the editor.
- On coming back to a draft's page or its tab, the question waits for the server to say that it's still a draft.
- Unsaved work in the editor stays on the device until it's saved or discarded, or its researcher signs out. It may also be erased once their session has ended, since the device may be shared.
- The two wordings have to differ. A survey has two to eight choices, all different. Spacing and invisible marks don't count as a difference, within the limit that README.md gives, and nor does a choice's case. The choices are hidden until Start, as the wording is, and both groups get them in the same order.
- A title, a wording, a choice, a main outcome's name or a new account's name is refused if it looks blank. An introduction that looks blank isn't shown. A mark that doesn't count as a difference isn't highlighted as one.
- Text is checked when it's saved, so an older survey or name that would now be refused goes on working.
- A participant isn't told whether theirs is wording A or B until the survey closes.
- Someone who stops being a researcher can't write new surveys, but still runs those that they have, and may hand them over.
- A handover takes the colleague's whole address, ignoring case, and needs no acceptance. Every address that isn't a colleague's gets the same refusal. The giver is taken to My surveys and told who has it. The colleague may hand it on, or back.
- A handover to a colleague who has started the survey is refused, and the giver is told why. So they learn that the colleague has started, though not their wording or whether they've answered.
- A giver never takes part, even if they handed over a draft and it has since been reworded.
- To someone who has handed it over, a draft doesn't exist. An open survey's page and card say that they handed it over, and offer no Start. It comes just before their own surveys in their list.
- A choice's share is out of those in the group who answered, and the share that abandoned is out of those who started. A gap is worked out before rounding, so it can be a point away from the difference of the shares that are shown.
- The chart leads with the main outcome, whose people are the sum of its choices'. Its range is at 95%, and isn't widened as the choices' are. Every chart has a numbered scale for its gaps, and prints each range's ends to one decimal, beside the gap's number.
- The results state the parts of the plan that there were. They say "Stopped early" beside the finding if there were places or a deadline, and the survey closed without reaching either. Places are reached when all are taken, whether or not everyone answered. The lists give just the finding.
- The confirmation of Close warns of "Stopped early", going by the survey as it was shown when Close was pressed. It takes an open survey's deadline to be still ahead, whatever the device's clock says.
- An open survey's card gives the places taken if it has places, and otherwise the number who have started.
- The CSV has a row for each line of the chart, in its order, and its last column is the line's kind.
- No gap is called clear unless each group has at least ten people.
- Answers aren't anonymous to whoever runs the server.
- Keeping the groups level gives the first two starters different wordings, and likewise the next two. So someone who knows the order in which people started can work out one other person's.
