# Log Check

A web app for an amateur radio club's contests. Operators work each other for an evening, and each keeps a private log. When a manager closes the logs, the app pairs their entries and scores the ones that were copied correctly. Everyone then sees the standings, which stations left, and why each lost contact was missing, miscopied or repeated. NOTES.md has the rules.

    ADMIN_EMAIL=you@example.com ADMIN_PASSWORD=a-long-password stet run --watch

Open http://127.0.0.1:8081, sign in as that admin, and announce a contest. Others create their own accounts, with a code that `stet run` prints in place of mailing it. It needs Node 22.15 or later. With no settings it still starts, but has no admin.

Admins make people managers on the People screen, and can demote or disable each other. To let in only those whom a manager invites, edit share/joining.stet. A station that a manager takes out can enter again, so disable the account of someone who shouldn't.

## Uploading a log
"Upload a log" takes a Cabrillo or ADIF file of up to 2 MB (2,000,000 bytes), whatever its name. Case, Windows line ends, UTF-8's byte-order mark, and names in UTF-8 or Latin-1 do no harm. Times are UTC. Nothing is saved until you confirm its preview. "Add to my log" is the default, and "Replace my log" also removes the entries that the file lacks. The page reads the file, and the server gets only the entries that are confirmed. So a second contact on another band is still a repeat.

**Cabrillo** begins with `START-OF-LOG:`, after any blank lines. Each line that begins with `QSO:` is a contact, and other lines are ignored. Its fields, between spaces or tabs, are frequency, mode, date, time, my callsign, number sent, their callsign and number heard.

    QSO: 7030 CW 2027-03-01 0830 W1AW 599 001 K2BO 599 004

- Both numbers, or neither, have a signal report before them. A transmitter, 0 or 1, may come last.
- A line that ends as `599 007 N3CY 017 1` can't be read, since 017 is no report. One that ends as `599 007 N3CY 599 1` heard number 1.

**ADIF** has fields such as `<CALL:4>K2BO`, whose length is in bytes and may be followed by a type. Any header ends at `<EOH>`, and each contact at `<EOR>`.
- It uses QSO_DATE, TIME_ON without its seconds, CALL, STX (sent) and SRX (heard). STX_STRING and SRX_STRING stand in for an STX or SRX that's missing or blank. STATION_CALLSIGN, if the record gives it, is my callsign.
- A record can't be read if it has no `<EOR>`, gives one of those fields two values, or has a length that runs past the file's end.
- Files can be joined. A record with no `<EOR>` before the next file's header is listed as unreadable. Before the very first `<EOH>`, that takes a date, a time or a number, since a callsign alone may be the header's.

"Download my log" saves a Cabrillo file, which can be uploaded again.

**To put a wrong clock right,** set "Move its times" in the preview, to as many as 1,440 minutes. If the computer's clock was 7 minutes fast, choose 7 minutes earlier. If it was on local time, five hours behind UTC, choose 300 minutes later. A contact that's left out for its time shows that date and time, as moved, so you can see how far off the file still is.
- If you've already uploaded the file, choose it again, set the move and pick "Replace my log", since adding is refused if it would log a contact a second time. Replacing also removes what you typed that the file lacks, and lists that first.
- That refusal lists each entry that has a new contact's callsign and both numbers at another time, even one that you typed. If it's the entry that's wrong, you can correct it instead.
- If you typed your log by a wrong clock, download it, and replace the log with that file, moved.
- The move isn't remembered, so set it again for a later file from the same computer.

## Limits
**A miscopied number can cost the other operator in two cases.** Both need one station to have logged the other more than once within minutes, and some other slip. It never costs a third station.
- A miscopy, by either of them, equals another number that the sender logged for that station within the tolerance. Say that Ann logs Bo at 07:10 (sent 1, heard 5) and at 07:11 (sent 2, heard 6). Bo logs only the first, and writes 2 for her 1. He scores, and she doesn't, though she made no mistake, since his one entry pairs only once.
- One of them sent the other the same number twice, or logged it twice. A miscopy can then change which entries pair, and so which contact is the first.

**An upload knows a contact by its callsign and both numbers.** An entry with another callsign or number is another contact. So if you correct one of those in an uploaded entry, and add the file again, your log has both.

**A contact that was made under another callsign can stand for an entry,** since an entry doesn't say which contact it came from. If W1AW adds this file, her log gets K2BO at 08:30, and the second contact is left out.

    START-OF-LOG: 3.0
    QSO: 7030 CW 2027-03-01 0830 W1AW 1 K2BO 4
    QSO: 7030 CW 2027-03-01 0823 W1AW/P 1 K2BO 4

If she adds it again with its times moved 7 minutes later, the second contact stands for that entry, and the first is new. Her log then has K2BO at both 08:30 and 08:37.

**A Cabrillo file that's cut off within its last number is read with the digits that remain,** so `01` in place of `017` is heard as 1. Signal reports are hardly checked either. A line with a zone after each number, such as `W1AW 001 05 K2BO 004 14`, is read as sent 5 and heard 14.

**A preview's "now" stands still.** If you choose a file at 09:00, a contact at 09:06 "hasn't come yet" for as long as that preview is open. Choose the file again.

**"Sent" can change in mid-contact, if the log changes.** Until you type in that box or press "Log it", it follows the highest number in your log. So if you delete an entry after giving a number on the air, check the box.

**Only one contact can wait in the form.** While it's on its way, the form takes no other. Retyping its callsign starts a new contact, which gets the minute of its own first press. After a save that the page isn't sure of, a contact that you've changed can need two presses.

**Setting a device's clock while a contact waits can misdate it.** A clock that's put forward makes the contact that much too early, if the device had also slept or been reset between its last word from the server and the first press.

**Entering again suggests the callsign from the operator's newest contest,** which may not be the one that they had in this one.

**A manager can disable a rival's account,** even during a contest. And if a manager changes their own name, it changes on a taking-out too, even after closing.

**Stations aren't limited, but closing's memory is.** 400 stations that all work each other once are known to close in a moment. So are 100 that each log 50 others 20 times in one minute, but 150 of those can't be closed until a manager takes some out.

**Anyone who joins may enter,** so one person with several accounts can confirm their own contacts, or crowd a contest. Joining by invitation guards against such extra accounts.

## What's proved, and what's tested
`stet prove --thorough` proves what follows. It trusts Stet to save the data, and to say who is calling. It's only tested that a valid change goes through, and isn't refused or ended by a crash.

**Who may change what,** for every route, including any that's added later (src/state.stet):
- Only its operator changes a log, and nobody does once it's closed.
- Only a manager announces, edits or closes a contest. A closed contest is never reopened, and its settings, stations and results never change.
- Only its operator enters or changes a station, except that a manager can take one out.
- A station is never erased. One that leaves is saved with who withdrew it or took it out.

**Logs are private** (src/privacy.stet):
- Until my contest is closed, what my log holds makes no difference to anyone else: not to their replies, their refusals or what their changes do. Keeping my log changes nothing else in the app's data.
- If my station has left, that stays so after closing. Closing one contest tells nothing of another's logs.
- Those two rules cover the calls that are listed in that file. For joining, signing in, passwords, invitations and the list of people, they're only tested. They say nothing of how long a reply takes.
- In any route, even a later one, a saved entry can be read only for its operator, or once its contest is closed.

**The results come from the logs** (src/logs.stet, src/closing.stet, src/results.stet and src/departures.stet):
- A new or corrected entry is saved as it was typed, and only if its time is within the contest. A new one with no time gets the minute that the page gives for the first press of "Log it". No change to one entry touches another.
- A contact that's sent again, with the same first press and callsign, stays one entry. That isn't proved if the entry has been given another callsign in between, or another contact had that first press, to the microsecond.
- However a contest is closed, its saved results are the check of its saved logs, with its own tolerance. Every station that wasn't withdrawn is in them, and no other is ranked. Results that an earlier release saved aren't checked again.
- Each checked log has each of its station's entries once, and unchanged.
- The standings list each station once, best first. A station's four counts are its checked log's, its points are the entries that scored, and its place is one more than the number of stations with more points.
- The standings and checked logs that the server sends are those that were saved.
- Once a contest is closed, everyone is sent the same stations as having left: each that entered and isn't taking part, once. So every entrant is either ranked or in that list.

**An upload's preview is right for the contacts that were read, and the server saves just what the page sends** (share/upload.stet and src/log_uploads.stet). Reading the file is only tested, and so is the page's step from the preview to what it sends, such as that adding removes nothing.
- Each new entry is a contact that was read, with its time moved by just the given minutes, in the given direction. That time is within the contest, and at most 5 minutes ahead. The next three rules go by the moved times too.
- The preview's three counts add up to the contacts that were read.
- A contact is new if it was made under my callsign, the form would take it, and my log lacks it. An entry is listed for removal if the file lacks it. Equal ones are matched one for one, so if the file has a contact three times and my log has it once, two are new. A file of just my log's entries changes nothing.
- A file that I've just uploaded has nothing new in it, if it's moved the same way. It may have later: once I've corrected or deleted one of its entries, or if a contact that was left out can now be logged.
- However a file is moved, the preview refuses to add a contact unless every entry with that callsign and those numbers would then have a contact of its own in the file. So it isn't logged twice, apart from the open question in NOTES.md. That a refusal stops "Confirm" is only tested, and the server can't check this one, since it never sees the file.
- Confirming succeeds only if my log and callsign are still as the page saw them. It then removes and adds just the entries that the page sends, and numbers the new ones in order, after all that were there.
- What it adds is within the contest, at most 5 minutes ahead, and not with my own callsign. The log ends up with 1 to 1,000 entries, and at most 20 with one callsign.

**The check is fair,** for any logs (src/check/):
- Each entry pairs with at most one other. The two name each other's stations and are within the tolerance. Two entries that could pair do, unless one has a likelier partner by the order in NOTES.md.
- An entry scores only if it has a partner, and has the number that the partner sent.
- Two stations score in at most one contact, which is the first in which either copied the other correctly.
- After that contact, any entry with the same station is repeated. So is an earlier one that's paired and right. Any other that doesn't score is miscopied if it has a partner, and missing if it hasn't.
- The reason that's given is true of the logs. That a callsign was "probably" miscopied is a guess, from an unpaired entry whose numbers and time fit.
- If I logged a station just once, and it logged me within the tolerance and sent the number that I heard, I score, whatever else its log has.
- A number that someone else miscopies never costs me a point, unless the numbers between me and the station that I worked are ambiguous. They are if one entry shares a number with two that it could pair with, or if the miscopy equals the number sent in one that it could pair with. Limits has those cases. This is only about numbers: a miscopied callsign, or a time that's too far off, loses the contact for both.

**Checked as the server runs,** and not proved: no two stations in a contest share a callsign, and only a manager sets someone else's name.

**Only tested,** by `stet test --thorough --scripts`:
- With ambiguous numbers, a miscopy costs someone else only in the two cases under Limits, and never if it's the only slip.
- Entries with the same minute in one log are checked in the order that they were made. Which reason is given, if several are true.
- That the page gives every try at a contact the same first press, and that it's right by the server's clock, through outages, sleeps and a wrong clock on the device.
- That the time box shows the minute that a contact gets, and that the form says "Logged" only when the log has the contact, even if its entry was deleted or corrected between tries.
- That the page's clock, a contest's badge and the warning before closing go by the server's clock. The compiler checks that only site/src/server_clock.stet reads the device's date.
- Reading a typed time or callsign, deleting an entry, never giving its number to another, listing my own log, and the limits on callsigns, typed logs and changes to a contest's hours.
- Finding every contact in a file, reading its fields, and writing a download.
- In a preview: reading the typed minutes and using them, whether a contact that isn't new is already there or left out, the reasons and their times, which entries and times a refusal to add lists, and that adding a moved download changes nothing.
- That the page sends just the change that it showed, with the log that it was worked out for, whatever the network does.
- A hundred full logs can be checked within one request's time and memory, whatever their times and numbers have in common.
- The order of the stations that left, what's shown of how each did, who is told before closing, and that closing is refused if they've changed.
- "Who worked whom", the winners in the list of contests, and which operator's name goes with a station.
- Accounts, races, lost replies and crashes, and all of the page, including the words for each reason.

test/large_contest.py, which needs Python 3, runs 18,400 entries from 31 stations through the built server, and replaces a full log by an upload.

## The code
- src/ is the server. src/state.stet has the saved data and its rules, and src/access.stet says who may see what. src/privacy.stet and its part are proofs, and never run.
- src/check/ is the log check, as plain functions. Read pairing, verdicts, findings and standings, in that order. true_reports, guarantees and miscopies have only specifications and proofs.
- site/ is the page, which starts in site/src/app.stet. share/ has the types and rules that both sides use, and reads log files.
- After changing a saved type, run `stet accept`, and commit saved/. Commit what `stet prove` saves in proofs/ too.

The tables are extra/data_table's, apart from "Who worked whom". That's a square of marks whose rows and columns have to stay in the same order, so there's nothing to sort, filter or page. The log doesn't use data_table's editing grid, since a correction is one checked change to a whole entry. People, and the stations that left, are the starter's lists. An upload uses the `uploads` part's button, but not its queue or its list, since no file is sent. Its drop zone is left out too, as the log has just the one button for a file.

## Putting it online
Stet's pages are experimental, and `stet doc KNOWN.pages` lists their known bugs.

For a hosting service, run `stet release --verify --target x86_64-linux-gnu` and then `stet deploy docker`, which adds a Dockerfile and out/backup. Ship everything in out/, and give it these settings. `stet doc DEPLOY BACKUPS` has the rest.
- HOST=0.0.0.0 serves other machines, and PORT is 8080 by default. HOSTS lists the names that people call it by, separated by commas, such as contest.example.com or a router's nas.lan or nas.fritz.box. The server refuses any other, apart from an address or a local name such as localhost.
- STET_BEHIND_PROXY=https says that a proxy in front of it handles TLS. With no proxy, as on a local network, set it to `none`. Passwords and cookies then travel unencrypted.
- DATA is the folder that it saves in, which has to be on a disk that lasts. After the first start, set DATA_THERE=1, so that it won't start empty if that disk is missing. Back it up with `out/backup --from FOLDER --to NEW_FOLDER`, and never with cp.
- ADMIN_EMAIL and ADMIN_PASSWORD add an admin. Use an address that's yours, since its mail can reset the password. If no admin can sign in, a new address adds another.
- SMTP is the mail relay's HOST:PORT, and SMTP_LOGIN is user:password@HOST if it needs a login. MAIL_FROM is the sender's address, and SITE_URL is where a mail's links lead.
