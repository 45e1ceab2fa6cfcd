# Two Ways to Ask

A survey that gives different people different wordings of the same question, and shows how much the wording moved their answers.

A researcher writes two wordings and their shared choices, or starts from a classic experiment, and passes the link round. Each person who presses Start is given one wording. When the survey closes, everyone sees both, with the answers side by side, the gap for each choice, whether it could be chance, and how many abandoned each version. NOTES.md has the rules, and who may do what.

## Starting it

    ADMIN_EMAIL=you@example.com ADMIN_PASSWORD=… stet run --watch

Open http://127.0.0.1:8081 and sign in with those. As the admin you can write surveys, and make others researchers under People. You can't take your own survey, so join from another browser to try one. The code that would be mailed is printed in the terminal. It needs Node 22.15 or later.

To check it, run `stet prove --thorough` and `stet test --thorough --scripts`, which also needs Python 3 and Chromium.

## What's proved
These are proved for every mutation, and checked again before each change is saved (src/rules.stet). The proofs trust Stet's store, which makes changes one at a time.
- The numbers given the two wordings never differ by more than one.
- Nobody's assignment is ever changed or removed, and nor is their answer.
- Once anyone has started a survey, its wordings, choices, title and introduction don't change, and it isn't deleted.
- People start only for themselves, and only in someone else's open survey. They answer only for themselves, after starting and before closing.
- Only a researcher or an admin writes a survey. Only its author changes it, except that an admin may close it.
- A closed survey and its counts never change, though one that nobody started can be deleted.

The compiler checks that only three functions can look inside a saved wording or answer. The one that reads wordings is proved to give a wording to just the survey's researcher and those who were assigned it, and to everyone after closing. So it never gives both to someone who could still answer. That no reply leaks a wording in some other way is only tested.

## What's only tested
- That ties are broken at random. It's proved that a coin decides a tie, but not that it's tossed fairly.
- That people who may start, answer or close succeed in doing so. The tests include races, lost replies, and a crash during Start.
- That an answer is one of the choices, and that no reply gives away someone else's answer before closing.
- The counting at closing. That the counts add up to those who started is also checked on every closing.
- The gaps and their ranges, apart from the rounding, which is proved. The ranges are Newcombe's, widened for the number of choices, and are compared with published examples and with simulated surveys.
- Accounts, and everything on the page.

## The code
- src/ is the server. Start with state.stet, rules.stet and access.stet.
- share/ has what both sides use, including the statistics in comparison.stet.
- site/ is the page, which starts in site/src/app.stet.

The page uses Stet's look, data tables, sortable list, dialogs, menus, toasts and tooltips. It leaves out extra/diff_view, which would strike out wording A as though B had replaced it, and marks the differing words with `diff.words` instead. The results chart isn't an extra/data_table, since it's a drawing whose rows have to stay in the researcher's order.

## Putting it online
Stet's pages are experimental.

For a hosting service, run `stet release --verify --target x86_64-linux-gnu` and then `stet deploy docker`, which adds a Dockerfile and out/backup. Ship everything in out/, and give it these settings. `stet doc DEPLOY BACKUPS` has the rest.
- HOST=0.0.0.0 serves other machines, and PORT is 8080 by default. HOSTS lists the names that people call it by, separated by commas, such as notes.example.com or a router's nas.lan or nas.fritz.box. The server refuses any other, apart from an address or a local name such as localhost.
- STET_BEHIND_PROXY=https says that a proxy in front of it handles TLS. With no proxy, as on a local network, set it to `none`. Passwords and cookies then travel unencrypted.
- DATA is the folder that it saves in, which has to be on a disk that lasts. After the first start, set DATA_THERE=1, so that it won't start empty if that disk is missing. Back it up with `out/backup --from FOLDER --to NEW_FOLDER`, and never with cp.
- ADMIN_EMAIL and ADMIN_PASSWORD add an admin. Use an address that's yours, since its mail can reset the password. If no admin can sign in, a new address adds another. Admins can demote or disable each other.
- SMTP is the mail relay's HOST:PORT, and SMTP_LOGIN is user:password@HOST if it needs a login. MAIL_FROM is the sender's address, and SITE_URL is where a mail's links lead.

Anyone can join, so someone with two addresses can get two accounts, and may then see both wordings. If that matters to your study, turn off `anyone_may_join` in share/joining.stet, and invite your participants.
