# Log Check

A web app for an amateur radio club's contests. Operators work each other for an evening, and each keeps a private log. When a manager closes the logs, the app pairs their entries and scores the ones that were copied correctly. Everyone then sees the standings, and why each lost contact was missing, miscopied or repeated. NOTES.md has the rules, and the questions that the brief left open.

    ADMIN_EMAIL=you@example.com ADMIN_PASSWORD=a-long-password stet run --watch

Open http://127.0.0.1:8081, sign in as that admin, and announce a contest. Others create their own accounts, with a code that `stet run` prints in place of mailing it. It needs Node 22.15 or later. With no settings it still starts, but has no admin.

Admins make people managers on the People screen, and can demote or disable each other. To let in only those whom a manager invites, edit share/joining.stet. A station that a manager takes out can enter again, so disable the account of someone who shouldn't.

## What's proved, and what's tested
`stet prove --thorough` proves these for every call to the server, taking Stet's store on trust:
- Only its operator changes a log, and nobody does once it's closed.
- Only a manager announces, edits or closes a contest. A closed contest is never reopened, and its settings, stations and results never change.
- Only its operator enters or changes a station, except that a manager can take one out.
- A saved entry can be opened only for the user who owns it, or once its contest is closed. That each query passes the real caller, and that nothing else gives a log away, such as its length, is only tested.

It proves these for any entries that the check is given:
- Each entry pairs with at most one other. The two name each other's stations and are within the tolerance, and no two entries that could pair are both left over.
- An entry scores only if it has a partner, and has the number that the partner sent.
- Two stations score in at most one contact.
- An entry is called miscopied only if its own number is wrong, and missing only if it has no partner. It's called repeated only if those two stations scored in another contact. So a paired entry with the right number scores or is such a repeat, whatever its partner heard.
- A station's points are the number of its entries that scored, and its place is one more than the number of stations with more points.

These are only tested, by `stet test --thorough --scripts`:
- Which partner an entry gets when it has a choice, and which of several contacts is the one that counts. So it's only tested that one more miscopy never lowers another station's score, and NOTES.md has a case in which the logs can't tell.
- Giving the check the right logs, gathering its verdicts into each station's log, saving them, and the details of each reason.
- The limits on callsigns, times and logs. That no two stations share a callsign is checked by the store on every change.
- Accounts, races, lost replies and crashes, and all of the page.

test/large_contest.py, which needs Python 3, runs 18,400 entries from 31 stations through the built server.

## The code
- src/ is the server. src/state.stet has the saved data and its rules, and src/access.stet says who may see what.
- src/check/ is the log check, as plain functions. Read pairing, verdicts, findings and standings, in that order.
- site/ is the page, which starts in site/src/app.stet. share/ has the types that both sides use.
- After changing a saved type, run `stet accept`, and commit saved/.

The tables are extra/data_table's, apart from "Who worked whom". That's a square of marks whose rows and columns have to stay in the same order, so there's nothing to sort, filter or page. The log doesn't use data_table's editing grid, since a correction is one checked change to a whole entry. People is the starter's list.

## Putting it online
Stet's pages are experimental, and `stet doc KNOWN.pages` lists their known bugs.

For a hosting service, run `stet release --verify --target x86_64-linux-gnu` and then `stet deploy docker`, which adds a Dockerfile and out/backup. Ship everything in out/, and give it these settings. `stet doc DEPLOY BACKUPS` has the rest.
- HOST=0.0.0.0 serves other machines, and PORT is 8080 by default. HOSTS lists the names that people call it by, separated by commas, such as contest.example.com or a router's nas.lan or nas.fritz.box. The server refuses any other, apart from an address or a local name such as localhost.
- STET_BEHIND_PROXY=https says that a proxy in front of it handles TLS. With no proxy, as on a local network, set it to `none`. Passwords and cookies then travel unencrypted.
- DATA is the folder that it saves in, which has to be on a disk that lasts. After the first start, set DATA_THERE=1, so that it won't start empty if that disk is missing. Back it up with `out/backup --from FOLDER --to NEW_FOLDER`, and never with cp.
- ADMIN_EMAIL and ADMIN_PASSWORD add an admin. Use an address that's yours, since its mail can reset the password. If no admin can sign in, a new address adds another.
- SMTP is the mail relay's HOST:PORT, and SMTP_LOGIN is user:password@HOST if it needs a login. MAIL_FROM is the sender's address, and SITE_URL is where a mail's links lead.
