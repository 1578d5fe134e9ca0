# Notes

## Open questions
None.

## Rules that always hold
Who may do what:
- A visitor can only join, sign in or reset a password.
- An operator is anyone who is signed in. They see every contest and who has entered it, enter one station in each, and keep its log. Once a contest is closed, they see its standings, who left it and every station's checked log.
- A manager is an operator too. Only a manager announces, edits or closes a contest, takes a station out of one, or invites or disables operators.
- An admin is a manager who also gives out roles.

Contests and stations:
- Once the logs are closed, nothing about that contest changes: no log, station, setting or result. It can't be reopened.
- Whatever their device's clock says, a manager is warned before closing a contest that's still on the air.
- Nobody enters a station in my name, and no two stations in a contest have the same callsign.
- A station only leaves in the name of whoever withdrew it or took it out.
- Everyone who entered a closed contest is shown just once: in its standings, or among those who left.

Logs:
- Until the logs are closed, nobody sees anything of my log but me, not even how long it is. That goes for managers too, who are usually competing. If my station has left, it stays so after closing.
- Nobody but me adds to my log, corrects it or deletes from it.
- One contact is logged once, however often I press "Log it" and whatever the network does. When the form says that it's logged, my log has it as it was sent, at the time that the form showed.
- A correction or a deletion never reaches another entry than the one that it was begun on.

Uploads:
- An upload does exactly what its preview showed, or nothing at all, whatever the network or my other devices do.
- Every contact in a file is counted just once: as already there, left out or new.
- Each entry that an upload adds has its contact's time in the file, moved by just what the preview showed, and never a time that the form would refuse.
- However it's moved, uploading a file again never logs a contact twice. The two exceptions are among README.md's limits: I've since corrected its callsign or numbers, or a contact that was made under another callsign now stands for its entry.
- A fresh download of my log changes nothing, unless I both move it and replace with it.

Scoring:
- A contact scores only if both stations logged each other, within the contest's few minutes.
- Each entry pairs with at most one other.
- Two stations score together only once.
- A miscopied number costs only the operator who copied it wrong, apart from the two cases among README.md's limits.
- Every entry that doesn't score is called missing, miscopied or repeated, with the reason.
- A closed contest's results are the check of just the logs of the stations that took part.

## Other rules
Contests:
- A contest lasts less than 24 hours. Once it has begun and someone has entered, its hours can only be made longer. It can be deleted only if it's open and nobody has ever entered it. So one that was announced for a wrong, past day, and that someone has entered, is closed and announced again.
- The manager chooses how far apart two entries' times may be, from 1 to 15 minutes. It's 3 unless they change it, and a gap of exactly that much still pairs.
- A manager can close the logs at any time after the start. The question before closing names the stations that haven't finished and those that have left, and isn't asked while the server can't be reached. If someone else changes either list while the page is open, even during that question, closing is refused once.

Stations:
- A callsign has 3 to 12 letters, digits and slashes, with at least one letter and one digit. Case and surrounding spaces don't matter. An operator can correct theirs until the logs are closed.
- Marking a log as finished only tells the manager. It can still be changed until the logs are closed, and stays marked.
- A station that has left isn't checked or ranked, and frees its callsign. Its log is kept, and comes back if the operator enters again.
- A manager may take out any station, even a rival's, and may close the logs at once. Until then, only its operator and the managers can learn how a station left. The operator is told who took it out, beside the form to enter again.

Keeping a log:
- Entries can be typed, corrected and uploaded from the contest's start until the logs are closed. An entry's time is in UTC, to the minute. It has to be within the contest's hours, including their last minute, and at most 5 minutes ahead of the server's clock.
- A typed time always wins, and a correction has to give one. Otherwise a contact gets the minute of its first press of "Log it", by the server's clock, even if that press failed or was refused. A press with the callsign or either number empty doesn't count. From the first press on, the time box shows that minute, or "--:--" until it's known. Escape, another callsign or a reload starts a new contact.
- If a contact was saved with no reply, and is sent again with another number or time, its one entry gets those. If that entry has been deleted, the same press again logs it anew, at the minute of the first. If it has been corrected, the form keeps the contact and says so, and only a further press logs it as it's typed there.
- Serial numbers go from 1 to 9999, and needn't be in order. The form suggests one more than the highest that I've sent, up to 9999.
- A log holds up to 1,000 entries, and up to 20 with any one callsign.
- Once I've typed two characters, the form suggests the first six other stations whose callsigns have them, unless I've typed one of those callsigns whole.
- Any callsign but my own can be logged. Once I've left its box, the form warns of one that no other station has entered under exactly. On a screen of any width, my log marks such an entry "Unknown station", and any other whose callsign I'd logged before "Repeat".
- The page's UTC clock goes by the server's, however wrong the device's is, and so does all that it says or offers because a contest is coming up, on the air or over. Until the server has answered, and again after the device sleeps or has its clock set, the clock shows "--:--", an open contest has no badge, and there's no "Close the logs".

Uploads and downloads:
- The preview counts a contact as already there if an entry has its date, minute, callsign and numbers. Otherwise it's left out if it can't be read, was made under another callsign, or has a date, time, callsign or number that the form would refuse. The rest are new. Those left out are listed with a reason and a line or record number, and the new ones with "Unknown station" where the log would have it.
- One entry stands for one contact. Of equal contacts, those made under my callsign are matched first, or else a second upload could log one again. Of equal entries, the earliest made are.
- "Move its times" takes plain digits, and blank means 0. With anything else, the preview only says what's wrong, and can't be confirmed. Enter in that box doesn't confirm. A date moves with its time, the whole preview goes by the moved times, and the line above "Confirm" says how they're moved, unless it's by 0.
- An upload is refused whole if no contact is new or already there, or if the log would end up over either of its limits. A refusal to log a contact twice comes before one for those limits. It lists the entries oldest first, and if several have the same callsign and numbers, they get those contacts' times in order.
- If my log or my callsign isn't as it was at the preview, confirming saves nothing, and gives a fresh preview with the same move, and the same choice of adding or replacing. A change that was undone doesn't count. A contact that the preview left out stays out, even if its time has come or the hours have grown since.
- Within a minute, uploaded entries come after those already there, in the file's order.
- While the logs are open and my station is in the contest, I can download my log as the server has it then, oldest entry first. It has 0 for the frequency, XX for the mode, and no signal reports.

Results:
- There are no penalties, and stations with equal points share a place.
- If an entry could pair with several, a choice comes last if it would blame an operator who heard a number that another choice has. Otherwise the best agreement in numbers comes first, then the closest times, and then the earliest.
- The one contact that counts between two stations is the first in which either scores. So a second contact doesn't make up for a miscopy, unless both miscopied the first. Any later entry with that station is repeated, whatever else is wrong with it.
- A miscopied callsign loses the contact for both operators. Each is told what probably happened.
- "Who worked whom" shows the first 30 stations in the standings.
- Below its standings, a closed contest lists the stations that had left, if any, by callsign and then by operator's name, whatever its case or accents. Each "withdrew" or was "taken out by" a manager, going by its last leaving. One that left before that was recorded just "left". A checked log says that such a callsign's station left the contest, where it would otherwise say that none took part.
- Anyone can change their own name, and old results then show the new one.
