# Notes

## Open questions
- Should a contact that was made under another callsign stand for an entry when adding? Say that a file has K2BO 1 4 at 08:30, and at 08:23 under W1AW/P. Adding it logs 08:30. Adding it again, 7 minutes later, logs 08:37 too, since the second contact then stands for the first entry. For now it does, as the preview has always counted such a contact as already there, and an entry doesn't say which contact it came from.

## Rules that always hold
Who may do what:
- A visitor can only join, sign in or reset a password.
- An operator is anyone who is signed in. They see every contest and who has entered it, enter one station in each, and keep its log. Once a contest is closed, they see its standings, who left it and every station's checked log.
- A manager is an operator who also announces, edits and closes contests, takes a station out of one, and invites or disables operators.
- An admin is a manager who also gives out roles.

Logs:
- Until the logs are closed, nobody sees anything of my log but me, not even how long it is. That goes for managers too, who are usually competing.
- Nobody but me adds to my log, corrects it or deletes from it.
- One contact is logged once, however often I press "Log it" and whatever the network does.
- When the form says that a contact is logged, my log has it just once, at the time that the form showed.
- A correction or a deletion never reaches another entry than the one that it was begun on.
- An upload does exactly what its preview showed, or nothing at all, whatever the network or my other devices do.
- Every contact in a file is counted just once: as already there, left out or new.
- However it's moved, uploading a file again never logs a contact twice, unless I've since corrected its callsign or numbers. A fresh download of my log changes nothing, unless I both move it and replace with it.
- Each entry that an upload adds has its contact's time in the file, moved by just what the preview showed.
- Moving never gets a time into my log that the form would refuse.
- Once the logs are closed, nothing about that contest changes: no log, station, setting or result. It can't be reopened.
- Only a manager announces, edits or closes a contest.
- Whatever their device's clock says, a manager is warned before closing a contest that's still on the air.
- Nobody enters a station in my name, and no two stations in a contest have the same callsign.
- A station only leaves in the name of whoever withdrew it or took it out.
- Everyone who entered a closed contest is shown just once: in its standings, or among those who left.
- Nobody else learns anything of the log of a station that left, not even its length.

Scoring:
- A contact scores only if both stations logged each other, within the contest's few minutes.
- Each entry pairs with at most one other.
- Two stations score together only once.
- A miscopied number costs only the operator who copied it wrong, apart from the two cases among README.md's limits.
- Every entry that doesn't score is called missing, miscopied or repeated, with the reason.
- A closed contest's results are the check of just the logs of the stations that took part.

## Other rules
- A contact is worth one point to each operator who copied it correctly. There are no penalties, and stations with equal points share a place.
- The manager chooses how far apart two entries' times may be, from 1 to 15 minutes. It's 3 unless they change it, and a gap of exactly that much still pairs.
- If an entry could pair with several, a choice comes last if it would blame an operator who heard a number that another choice has. Otherwise the best agreement in numbers comes first, then the closest times, and then the earliest.
- The one contact that counts between two stations is the first in which either scores. So a second contact doesn't make up for a miscopy, unless both miscopied the first.
- A miscopied callsign loses the contact for both operators. Each is told what probably happened.
- An entry that comes after the contact that counted with the same station is repeated, whatever else is wrong with it.
- Logs are kept in UTC, to the minute. A typed time always wins, and a correction has to give one.
- With no time typed, a contact gets the minute of its first press of "Log it", by the server's clock, even if that press failed or was refused. A press with the callsign or either number empty doesn't count. From the first press on, the time box shows that minute, or "--:--" until it's known. Escape or another callsign starts a new contact, and so does a reload.
- If a contact was saved with no reply, and is sent again with another number or time, its one entry gets those. If that entry has been deleted, the same press again logs it anew, at the minute of the first. If it has been corrected, the form keeps the contact and says so, and only a further press logs it as it's typed there.
- "Logged K2BO." shows only while my log has that contact as it was sent.
- The page's UTC clock goes by the server's, and so does all that it says or offers because a contest is coming up, on the air or over. Until the server has answered, and again after the device sleeps or has its clock set, the clock shows "--:--", an open contest has no badge, and there's no "Close the logs".
- A device's clock may be wrong by any amount. But one that's put forward while a contact waits makes it that much too early, if the device had also slept or been reset between its last word from the server and the first press.
- An entry's time has to be within the contest's hours, including their last minute, and at most 5 minutes ahead of the server's clock. Entries can be added and corrected from the start until the logs are closed, so a paper log can be typed in afterward.
- A contest lasts less than 24 hours. It may be announced after it has happened. Once it has begun and someone has entered, its hours can only be made longer.
- A contest that was announced for a wrong, past day, and that someone has entered, is closed and announced again.
- A contest can have any number of stations.
- A manager can close the logs at any time after the start, and is warned if the contest is still on or someone hasn't finished. The question also names the stations that have left. Closing is refused if those, or the unfinished ones, change while it's being asked.
- "Who worked whom" shows the first 30 stations in the standings.
- Marking a log as finished only tells the manager. It can still be corrected until the logs are closed.
- A contest can be deleted only if it's open and nobody has ever entered it.
- A station that's withdrawn isn't checked or ranked, and frees its callsign. Its log is kept, stays private even after closing, and comes back if the operator enters again.
- A manager may take out any station, even a rival's, and may close the logs at once. Until then, its operator is told who took it out, beside the form to enter again.
- Below its standings, a closed contest lists the stations that had left, if any, by callsign and then by operator's name, whatever its case or accents. Each "withdrew" or was "taken out by" a manager, going by its last leaving. One that left before that was recorded just "left". Until closing, only its operator and the managers can learn how a station left.
- A checked log says that a listed callsign's station left the contest, where it would otherwise say that none took part.
- A callsign has 3 to 12 letters, digits and slashes, with at least one letter and one digit. Case and surrounding spaces don't matter. An operator can correct theirs until the logs are closed.
- Any callsign but your own can be logged. Once you've left its box, the form warns of one that no other station has entered under exactly. On a screen of any width, your log marks such an entry "Unknown station", and any other whose callsign you'd logged before "Repeat".
- Anyone can change their own name, and old results then show the new one.
- Serial numbers go from 1 to 9999, and needn't be in order. A log holds up to 1,000 entries, and up to 20 with any one callsign.
- From the contest's start, by the server's clock, until the logs close, an operator whose station is in it can upload a file to their log. README.md says which files are read. Nothing is saved until they confirm its preview.
- "Move its times" moves every time in the file earlier or later, with its date, by 0 to 1,440 minutes. Blank means 0, and it's 0 for each file that's chosen. With anything but such a number, in plain digits, the preview only says what's wrong, and can't be confirmed. Enter in that box doesn't confirm.
- The preview goes by the moved times, and shows the date and time of a contact that's left out for its time. Unless the number is 0, the line above "Confirm" says how the times are moved.
- The preview counts a contact as already there if an entry has its date, minute, callsign and numbers. Otherwise it's left out if it can't be read, was made under another callsign, or has a date, time, callsign or number that the form would refuse. The rest are new. Those left out are listed with a reason and a line or record number, and the new ones with "Unknown station" where the log would have it.
- One entry stands for one contact. Of equal contacts, those made under my callsign are matched first, or else a second upload could log one again. Of equal entries, the earliest made are.
- "Add to my log" is the default. "Replace my log" also removes the entries that no contact stands for, and lists them first.
- Adding is refused whole if a new contact has the callsign and both numbers of an entry, typed or uploaded, that no contact stands for. The preview lists those entries, oldest first, each with its time in my log and the file's moved time. If several have the same callsign and numbers, they get those contacts' times in order. This refusal comes before one for the log's limits.
- An upload is refused whole if no contact is new or already there, or if the log would end up over either of its limits.
- If my log or my callsign isn't as it was at the preview, confirming saves nothing, and gives a fresh preview with the same move, and the same choice of adding or replacing. A change that was undone doesn't count. A contact that the preview left out stays out, even if its time has come or the hours have grown since.
- Uploaded entries are ordinary ones. Within a minute, they come after those already there, in the file's order. Uploading doesn't change whether the log is marked as finished.
- While the logs are open and my station is in the contest, I can download my log as Cabrillo, as the server has it then, oldest entry first. It has 0 for the frequency, XX for the mode, and no signal reports.
