# Log Check

Log Check is a web app that scores an amateur radio club's contests. Operators spend an evening contacting each other and exchanging serial numbers, and each keeps a private log. When a manager closes the logs, the app pairs their entries, and gives a point to each operator who copied the other's number correctly. Everyone then sees the standings, and why each lost contact was missing, miscopied or repeated. SPEC.md is the owner's brief, and NOTES.md has the rules in detail.

## A first contest
You need Stet, and Node 22.15 or later. Start the app from this folder, with an account for its first admin:

    ADMIN_EMAIL=admin@example.com ADMIN_PASSWORD=a-long-password stet run --watch

A contest can be announced after it has happened, and its logs typed in from paper. This example does that, so it works at any hour.

1. **Announce it.** Open http://127.0.0.1:8081, and sign in with that address and password. Press "Announce a contest". Give it the title First Sprint, and have it run from 00:00 to 23:59 on 1 January 2027. Press "Announce".
2. **Enter a station.** Type W1AW as "Your callsign", and press "Enter the contest".
3. **Enter another.** Open the same address in a private window, and press "Create an account". Join as Bo, with bo@example.com and the password another-password. The terminal prints the code that would be mailed to him. Type it in, open First Sprint, and enter it as K2BO.
4. **Log a contact on each side.** Type these into the two windows' forms, and press "Log it" in each. Bo mishears the 1 that W1AW sends as a 7.

   | In the log of | Callsign | Sent | Heard | Time (UTC) |
   |-|-|-|-|-|
   | W1AW | K2BO | 1 | 4 | 1905 |
   | K2BO | W1AW | 4 | 7 | 1906 |

5. **Close the logs.** Reload the admin's window, press "Close the logs", and then press "Close and score". Without the reload you'd have to do that twice, since the page stops a manager once if the stations have changed while it was open.
6. **Read the result.** Both windows now show the standings. W1AW is first with 1 point, and K2BO is second with none. Press "See your checked log" in each to see why.

   | In the log of | Result | Why |
   |-|-|-|
   | W1AW | Scored | K2BO miscopied 001 as 007, which costs only them. |
   | K2BO | Miscopied | W1AW sent 001, but you logged 007. |

While a contest is on the air, operators can leave the time blank.

Admins make people managers on the People screen, and can demote or disable each other. Without those two settings the app still starts, but adds no admin. To let in only those whom a manager invites, edit share/joining.stet. A station that a manager takes out can enter again, so disable the account of someone who shouldn't.

## Uploading a log
"Upload a log" takes a Cabrillo or ADIF file of up to 2 MB (2,000,000 bytes), whatever its name. Case, Windows line ends, UTF-8's byte-order mark, and names in UTF-8 or Latin-1 do no harm. Times are UTC.

The page reads the file and shows a preview, and nothing is saved until you confirm that. "Add to my log" is the default. "Replace my log" also removes the entries that the file lacks, even typed ones, and lists them first. The server gets only the entries, which have no band, so a second contact on another band is still a repeat.

**Cabrillo** begins with `START-OF-LOG:`, after any blank lines. Each line that begins with `QSO:` is a contact, and other lines are ignored. Its fields, between spaces or tabs, are frequency, mode, date, time, my callsign, number sent, their callsign and number heard.

    QSO: 7030 CW 2027-03-01 0830 W1AW 599 001 K2BO 599 004

- Both numbers, or neither, have a signal report before them. A transmitter, 0 or 1, may come last.
- A line that ends as `599 007 N3CY 017 1` can't be read, since 017 is no report. One that ends as `599 007 N3CY 599 1` heard number 1.

**ADIF** has fields such as `<CALL:4>K2BO`, whose length is in bytes and may be followed by a type. Any header ends at `<EOH>`, and each contact at `<EOR>`.
- It uses QSO_DATE, TIME_ON without its seconds, CALL, STX (sent) and SRX (heard). STX_STRING and SRX_STRING stand in for an STX or SRX that's missing or blank. STATION_CALLSIGN, if the record gives it, is my callsign.
- A record can't be read if it has no `<EOR>`, gives one of those fields two values, or has a length that runs past the file's end.
- Files can be joined. A record with no `<EOR>` before the next file's header is listed as unreadable. Before the very first `<EOH>`, that takes a date, a time or a number, since a callsign alone may be the header's.

"Download my log" saves a Cabrillo file, which can be uploaded again.

**To put a wrong clock right,** set "Move its times" in the preview, to as many as 1,440 minutes. If the computer's clock was 7 minutes fast, choose 7 minutes earlier. If it was on local time, five hours behind UTC, choose 300 minutes later. A contact that's left out for its time shows that date and time, as moved, so you can see how far off the file still is.
- If you've already uploaded the file, choose it again, set the move and pick "Replace my log", since adding is refused if it would log a contact a second time.
- That refusal lists each entry that has a new contact's callsign and both numbers at another time, even one that you typed. If it's the entry that's wrong, you can correct it instead.
- If you typed your log by a wrong clock, download it, and replace the log with that file, moved.
- The move isn't remembered, so set it again for a later file from the same computer.

## Limits
**A miscopied number can cost the other operator in two cases.** Both need one station to have logged the other more than once within minutes, and some other slip. It never costs a third station.
- A miscopy, by either of them, equals another number that the sender logged for that station within the tolerance. Say that Ann logs Bo at 07:10 (sent 1, heard 5) and at 07:11 (sent 2, heard 6). Bo logs only the first, and writes 2 for her 1. He scores, and she doesn't, though she made no mistake, since his one entry pairs only once.
- One of them sent the other the same number twice, or logged it twice. A miscopy can then change which entries pair, and so which contact is the first.

**An upload knows a contact by its callsign and both numbers.** An entry with another callsign or number is another contact. So if you correct one of those in an uploaded entry, and add the file again, your log has both.

**A contact that was made under another callsign can stand for an entry,** since an entry doesn't say which contact it came from. If W1AW adds this file, her log gets K2BO at 08:30, and the second contact is left out.

    START-OF-LOG: 3.0
    QSO: 7030 CW 2027-03-01 0830 W1AW 1 K2BO 4
    QSO: 7030 CW 2027-03-01 0823 W1AW/P 1 K2BO 4

If she adds it again with its times moved 7 minutes later, the second contact stands for that entry, and the first is new. Her log then has K2BO at both 08:30 and 08:37.

**A Cabrillo file that's cut off within its last number is read with the digits that remain,** so `01` in place of `017` is heard as 1. Signal reports are hardly checked either. A line with a zone after each number, such as `W1AW 001 05 K2BO 004 14`, is read as sent 5 and heard 14.

**A preview's "now" stands still.** If you choose a file at 09:00, a contact at 09:06 "hasn't come yet" for as long as that preview is open. Choose the file again.

**"Sent" can change in mid-contact, if the log changes.** Until you type in that box or press "Log it", it follows the highest number in your log. So if you delete an entry after giving a number on the air, check the box.

**Only one contact can wait in the form.** While it's on its way, the form takes no other. Retyping its callsign starts a new contact, which gets the minute of its own first press. After a save that the page isn't sure of, a contact that you've changed can need two presses.

**Setting a device's clock while a contact waits can misdate it.** A clock that's put forward makes the contact that much too early, if the device had also slept or been reset between its last word from the server and the first press.

**Entering again suggests the callsign from the operator's newest contest,** which may not be the one that they had in this one.

**A manager can disable a rival's account,** even during a contest. And if a manager changes their own name, it changes on a taking-out too, even after closing.

**Stations aren't limited, but closing's memory is.** 400 stations that all work each other once are known to close in a moment. So are 100 that each log 50 others 20 times in one minute, but 150 of those can't be closed until a manager takes some out.

**Anyone who joins may enter,** so one person with several accounts can confirm their own contacts, or crowd a contest. Joining by invitation guards against such extra accounts.

## What's proved, and what's tested
`stet prove --thorough` proves the rules below, for every input. It trusts Stet to save the data, and to say who is calling. The rules say what a change does if it's saved. That a valid one goes through is only tested.

**Who may change what** (src/state.stet). This holds for every route, even one that's added later.
- Only its operator changes a log or a station, except that a manager can take a station out. Whoever withdraws or takes out a station is saved with it.
- Only a manager announces, edits or closes a contest. Once it's closed, nothing in it changes.

**Logs are private** (src/privacy.stet).
- Until my contest is closed, nothing in my log makes any difference to what the server tells anyone else. If my station has left, that stays so afterward.
- The proof covers the calls that are listed in that file, and says nothing of how long a reply takes. For joining, signing in, passwords, invitations and the list of people, the rule is only tested.

**The results come from the logs** (src/logs.stet, src/closing.stet, src/results.stet and src/departures.stet).
- The server saves an entry as it was sent, only with a time within the contest, and touches no other.
- A contact that's sent again with the same first press and callsign stays one entry, unless an entry with another callsign has that first press.
- Closing saves the check of just the logs of the stations that took part, with every entry once and unchanged. The standings' counts and places follow from that check, and the server sends what was saved.
- Everyone who entered a closed contest is either ranked or listed as having left.

**The check is fair** (src/check/).
- Each entry pairs with at most one other. Two that could pair do, unless one has a likelier partner by the order in NOTES.md.
- An entry scores only if the other station logged mine within the tolerance, and sent the number that I heard. If I logged that station just once, that's also enough.
- Two stations score in at most one contact, which is the first that either copied correctly.
- Any other entry is missing, miscopied or repeated, with a reason that's true of the logs. A reason that says "probably" is a guess.
- A number that someone else miscopies never costs me a point, unless the numbers between me and the station that I worked are ambiguous. They are if one entry shares a number with two that it could pair with, or if the miscopy equals the number sent in an entry that it could pair with.

**An upload's preview is right for the contacts that were read** (share/previews.stet, share/upload_guarantees.stet and src/log_uploads.stet).
- Its three counts add up to those contacts. The new ones are just those that weren't made under another callsign, that the form would take and that my log lacks, with their times moved as I chose. The entries that it finds for removal are just those that the file lacks.
- A file that I've just uploaded has nothing new in it, if it's moved the same way. However it's moved, the preview refuses an addition that would log a contact twice, unless I've corrected its callsign or numbers, or a contact under another callsign stands for its entry (see Limits). The server can't check this, since it never sees the file.
- The server saves just the change that the page sends, and only if my log and callsign are still as the page saw them. It holds that change to the form's rules and the log's limits.

**Two rules are checked on every call,** and aren't proved: no two stations in a contest share a callsign, and only a manager sets someone else's name.

**Everything else is only tested,** by `stet test --thorough --scripts`. That includes:
- All of the page. So it's only tested that it shows the results as they were saved, dates a contact rightly, gives every try the same first press, and sends just the upload that it showed, and none that it refused.
- Finding and reading a file's contacts, writing a download, and reading a typed time or callsign.
- Whether a contact that isn't new is already there or left out, and the reasons and lists that a preview gives.
- That with ambiguous numbers, a miscopy costs someone else only in the two cases under Limits, and never if it's the only slip.
- The order in which one minute's entries are checked, and which reason is given if several are true.
- Deleting an entry, the limits on typed logs and on changing a contest's hours, the winners in the list of contests, and "Who worked whom".
- Accounts, races, lost replies and crashes, and that a hundred full logs can be checked within one request.

test/large_contest.py, which needs Python 3, runs 18,400 entries from 31 stations through the built server, and replaces a full log by an upload.

## The code
- src/ is the server. src/state.stet has the saved data and its rules, and src/access.stet says who may see what. src/privacy.stet and its part are proofs, and never run.
- src/check/ is the log check, as plain functions. Read pairing, verdicts, findings and standings, in that order. true_reports, guarantees and miscopies have only specifications and proofs.
- site/ is the page, which starts in site/src/app.stet. A contact goes from entry_form through first_press and tries. An upload goes from upload_dialog through upload_plan and upload_saver.
- share/ has the types and rules that both sides use. For uploads, read upload, file_formats, previews and refusals, in that order. upload_guarantees has only proofs.
- The tests in src/ are mostly scenes, which run the real page and server. Their shared steps are in src/testing/, and the sample contests and files are in share/samples.tests.
- After changing a saved type, run `stet accept`, and commit saved/. Commit what `stet prove` saves in proofs/ too.

The tables are extra/data_table's, apart from "Who worked whom". That's a square of marks whose rows and columns have to stay in the same order, so there's nothing to sort, filter or page. The log doesn't use data_table's editing grid, since a correction is one checked change to a whole entry. People, and the stations that left, are the starter's lists. An upload uses the `uploads` part's button, but not its queue or its list, since no file is sent. Its drop zone is left out too, as the log has just the one button for a file.

## Putting it online
Stet's pages are experimental, and `stet doc KNOWN.pages` lists their known bugs.

For a hosting service, run `stet release --verify --target x86_64-linux-gnu` and then `stet deploy docker`, which adds a Dockerfile and out/backup. Ship everything in out/, and give it these settings. `stet doc DEPLOY BACKUPS` has the rest.
- HOST=0.0.0.0 serves other machines, and PORT is 8080 by default. HOSTS lists the names that people call it by, separated by commas, such as contest.example.com or a router's nas.lan or nas.fritz.box. The server refuses any other, apart from an address or a local name such as localhost.
- STET_BEHIND_PROXY=https says that a proxy in front of it handles TLS. With no proxy, as on a local network, set it to `none`. Passwords and cookies then travel unencrypted.
- DATA is the folder that it saves in, which has to be on a disk that lasts. After the first start, set DATA_THERE=1, so that it won't start empty if that disk is missing. Back it up with `out/backup --from FOLDER --to NEW_FOLDER`, and never with cp.
- ADMIN_EMAIL and ADMIN_PASSWORD add an admin. Use an address that's yours, since its mail can reset the password. If no admin can sign in, a new address adds another.
- SMTP is the mail relay's HOST:PORT, and SMTP_LOGIN is user:password@HOST if it needs a login. MAIL_FROM is the sender's address, and SITE_URL is where a mail's links lead.
