# Two Ways to Ask

A survey that gives different people different wordings of the same question, and shows how much the wording moved their answers.

A researcher writes two wordings and their shared choices, and passes the link round. While the survey is open, its page hides the question until they ask, so it can go on a projector. Each person who presses Start is given one wording. When the survey closes, everyone sees both, with the answers side by side, the gap for each choice, whether it could be chance, and how many abandoned each version. NOTES.md has the rules, and who may do what.

A survey can have a plan, which is fixed once anyone starts. Its three parts are optional: a *main outcome*, which adds up some of the choices and is then all that the finding rests on; a number of *places*; and a *deadline*, at which it closes by itself. The results state the plan, and say if the survey was stopped early.

Until a survey closes, its researcher can hand it over to another researcher or admin who hasn't started it. It keeps its link, question, plan and answers. The giver knows both wordings, so they can never take part in it.

## Limits on text
Each title, introduction, wording, choice and name runs in the direction of its first letter, in all of its lines. So Hebrew that begins with a Latin word runs left to right. A direction mark such as U+200F counts as a letter for this.

The two wordings have to differ, and so do the choices. No character that Unicode calls default-ignorable counts as a difference, except U+200C, U+200D, variation selectors and tag characters, which can change a word or an emoji. So two texts that differ only by one of those are accepted, even if they look the same. Text with only ignorable characters and spaces is blank, with no exception. Accepted text keeps its marks.

## Starting it

    ADMIN_EMAIL=you@example.com ADMIN_PASSWORD=… stet run --watch

Open http://127.0.0.1:8081 and sign in with those. As the admin you can write surveys, and make others researchers under People. You can't take your own survey, so join from another browser to try one. The code that would be mailed is printed in the terminal. It needs Node 22.15 or later.

To check it, run `stet prove --thorough` and `stet test --thorough --scripts`, which also needs Python 3 and Chromium.

## What's proved
The proofs trust Stet's store, which makes changes one at a time, and its sign-in and random numbers. They say nothing of a call that panics.

**What's saved** (src/rules.stet). These are proved for every mutation, and checked again before each change is saved. They cover this code's changes, and not rows that were already there.
- The numbers given the two wordings never differ by more than one.
- Nobody's assignment is ever changed or removed, and nor is their answer.
- A survey goes from draft to open to closed, and never back.
- Once anyone has started a survey, its wordings, choices, title, introduction and plan don't change, and it isn't deleted.
- No start takes a survey past its places.
- From a survey's deadline on, by the server's clock, nobody starts or answers it, and it isn't opened or, if it's open, edited. Its closing time is its deadline, unless it's closed sooner.
- A survey's two wordings aren't identical, and no two of its choices have the same label or id. They may still look the same.
- People start only for themselves, and only in someone else's open survey. They answer only for themselves, after starting and before closing, with one of the survey's choices.
- Only a researcher or an admin writes a new survey. Only its researcher changes it, except that an admin may close it, and so may the server once its deadline has come.
- A survey has one researcher, and only they can hand it over. That leaves its stage, question and plan as they were, and can't be done once it has closed or is open past its deadline.
- A survey is handed only to a researcher or an admin who isn't disabled or only invited, and who hasn't started it. Nobody who has ever handed it over starts it.
- At closing, each choice's count in each group is the number who had that wording and gave that answer. The number who abandoned it is the number who had it and gave none.
- A closed survey and its counts never change, though one that nobody started can be deleted.

**What a request does** (src/taking_part.stet, research.stet, viewing.stet and people.stet).
- A newcomer joins the smaller group. A tie is decided by one random draw from two values, one for each wording.
- Whoever may start or give a first answer isn't refused, and a full survey doesn't turn away someone who has already started. The answer that's saved is the one that they sent.
- A new survey is saved as it was written, with its plan, except that its main outcome drops any choice that isn't offered. That an edit is saved as it was typed is only tested.
- Neither a new survey nor an edit saves a main outcome that takes in none of the choices, or all of them.
- A handover that the rules above allow succeeds, unless it's to the giver's own address. The survey then belongs to the account with that address, under the same link, and no assignment, answer or other survey changes. One that's refused changes nothing.
- Its researcher or an admin can close an open survey. The job that watches deadlines closes one once its deadline has come, and never sooner (src/closing.stet). Either closing then has to pass a last check that its counts add up. That it passes, and that the job runs on time, are only tested.
- On a survey's page, a participant is sent the wording that they were assigned, its choices and their own answer. After closing, everyone is sent both wordings, the plan and the saved counts.
- A request to disable or enable an account, or to withdraw a disabled invitation, is refused unless it's an admin's.

**What's hidden** (src/privacy.stet). These cover the replies and refusals of the seven queries that are listed there, which are all that read surveys today. They don't cover mutations' replies, timing, or what a page shows of what it has been sent or what was typed in it.
- No reply depends on which answer someone else gave, apart from the totals that are saved at closing.
- Apart from those totals, no reply depends on which wording someone else got.
- Until closing, a survey's page and its editor tell nobody but its researcher anything about a wording that they weren't given, or about the main outcome, even whether there is one. This leaves out the four lists of surveys.
- The function that reads wordings never gives both to someone who could still answer (src/access.stet).

**The chart's counts and gaps** (share/comparison.stet). The printed percentages, the likely ranges, which gaps are called clear and which wording a finding favors are only tested, apart from what's said here.
- A choice's share is out of those in the group who answered, and the share that abandoned is out of those who started.
- Each gap is B's share less A's, to the nearest point, and isn't called clear with fewer than ten people in a group.
- A main outcome's people are the sum of its choices', out of those who answered.
- In a survey that has a main outcome, the finding can say that the wording moved only that outcome, by its gap, and only if that gap is called clear.

**The editor's estimate of the gap that a study would find** (share/plan.stet) is 280 over the square root of its places, rounded up. The proof is of that arithmetic, and not of how often a study would find such a gap. Showing it is only tested.

## What's checked
- The compiler checks that only four functions can open a saved wording, main outcome or answer, that no index does, that none of the four lists reads a wording, and that the list of open surveys opens no main outcome. It also lets only three mutations and the rules seal one, since a sealed guess can be compared with what's saved (src/main.stet and listing.stet). It doesn't stop a new query from running a permitted one on an altered copy of the tables.
- The compiler checks that a query outside src/state.stet can read only its caller's side. The table of sides is private to that file. Only closing and the rules may read all of it, only starting and the rules may count a group, and only a handover may ask whether someone else has started (src/main.stet).
- The compiler checks that no other request disables or enables an account, or withdraws an invitation (src/main.stet).
- Each join and invitation checks, before it's saved, that no other account has that mailbox.
- Each new account is checked, before it's saved, to have an ASCII address. That the refusal comes before any mail, and that such an ADMIN_EMAIL stops the server, are only tested.
- Each closing checks, as it runs, that the counts add up to each group's size.

## What's only tested
- That ties really fall evenly, over 1,000 of them.
- Races, lost replies and crashes. test/crowd.py has 201 people start together on the built server, and then race for 100 places. It also sends twenty handovers of one survey together.
- That the results are up within a minute of the deadline, or of the server's coming back, and that open pages follow. Also time zones, the places and deadline that an open survey shows, and "Stopped early", with the warning of it before closing.
- That surveys which were saved before there were plans still open (test/old_surveys.py), and that one from before handovers can be handed over (test/old_handover.py).
- The words of a handover's refusals, including that every unsuitable address gets the same one. Also that the giver is told who has it, and that pages and lists come to name the colleague.
- That a researcher succeeds in writing, editing, opening and deleting a survey. Also a question's limits, and refusing text that looks blank or repeated, such as two choices that differ only in case, spacing or invisible marks. Every default-ignorable character is tried, and test/old_text.py checks that what was saved before goes on.
- The lists of surveys, and the rest of a survey's page, such as its title and the question that its researcher is shown. src/main.tests compares the server with a plain model.
- The secrets that the proofs leave out. src/access.tests changes a wording, a main outcome, an answer, a draft, or who got which wording, and compares what outsiders are sent. It tries the last of those both before and after closing. It finds new queries by itself, and tries them with people's ids.
- That the app has no question of its own to give away. One test calls every route with no arguments, and another presses the editor's buttons.
- The likely ranges, and the finding that's drawn from them. The ranges are Newcombe's, and a choice's is widened for the number of choices. They're compared with published examples, and for two to eight choices, with their definitions and with simulated surveys. The finding's words are compared with the unrounded counts.
- Which addresses are one mailbox. src/people.tests compares joining and inviting with a plain model.
- That an open survey's page hides the question and the main outcome. A draft's page that's already in view hides it on hearing that the survey has opened, which it can't while it's cut off from the server.
- That unsaved typing is hidden outside the editor until it's asked for. src/viewing.tests leaves either editor and wanders at random, through outages, refusals, handovers and the end of a session.
- The direction of typed text. test/direction.py measures where Chromium draws each letter, on every screen that shows one. For a field, it only asks which way the text runs.
- That the chart tells the same story in light, dark and forced colors. test/forced_colors.py reads it from Chromium's pixels, with the forced colors emulated.
- The rest of accounts, and everything else on the page.

## The code
- src/ is the server. Start with state.stet, rules.stet and access.stet.
- share/ has what both sides use, including the statistics in comparison.stet.
- site/ is the page, which starts in site/src/app.stet.

The page uses Stet's look, data tables, sortable list, drafts, dialogs, menus, toasts and tooltips. It leaves out extra/diff_view, which would strike out wording A as though B had replaced it, and marks the differing words with `diff.words` instead. The results chart isn't an extra/data_table, since it's a drawing whose rows have to stay in the researcher's order. A main outcome's choices are plain checkboxes and not a MultiSelect, since there are at most eight and it matters as much which are left out.

## Putting it online
Stet's pages are experimental.

For a hosting service, run `stet release --verify --target x86_64-linux-gnu` and then `stet deploy docker`, which adds a Dockerfile and out/backup. Ship everything in out/, and give it these settings. `stet doc DEPLOY BACKUPS` has the rest.
- HOST=0.0.0.0 serves other machines, and PORT is 8080 by default. HOSTS lists the names that people call it by, separated by commas, such as notes.example.com or a router's nas.lan or nas.fritz.box. The server refuses any other, apart from an address or a local name such as localhost.
- STET_BEHIND_PROXY=https says that a proxy in front of it handles TLS. With no proxy, as on a local network, set it to `none`. Passwords and cookies then travel unencrypted.
- DATA is the folder that it saves in, which has to be on a disk that lasts. After the first start, set DATA_THERE=1, so that it won't start empty if that disk is missing. Back it up with `out/backup --from FOLDER --to NEW_FOLDER`, and never with cp.
- ADMIN_EMAIL and ADMIN_PASSWORD add an admin. Use an address that's yours, since its mail can reset the password. If no admin can sign in, a new address adds another. Only admins disable people, and they can demote or disable each other.
- SMTP is the mail relay's HOST:PORT, and SMTP_LOGIN is user:password@HOST if it needs a login. MAIL_FROM is the sender's address, and SITE_URL is where a mail's links lead.

A new account's address has to be ASCII, since a browser can't sign in with any other. Joining and inviting refuse the rest, and with such an ADMIN_EMAIL the server adds nobody and won't start. For an accented domain, use its xn-- form, such as admin@xn--mller-kva.example for admin@müller.example. Existing accounts stay.

Anyone can join, once for each mailbox. Two addresses are one mailbox if they match after ignoring case, and everything from the first "+" up to the "@". Any other second address still gets through, even an alias or a spelling with dots that reaches the same inbox. Its owner then has two accounts, and may see both wordings. If that matters to your study, turn off `anyone_may_join` in share/joining.stet, and invite your participants.

About 600 people an hour can join from one network address, so have a larger room join beforehand. Each new account is compared with all the others, which takes about 4 ms with 10,000 of them.
