# Reviews

## 2027-01-09, at 8e38287
The contest below runs 08:00–10:00 UTC on 2027-03-01, with a tolerance of 3. Ann is W1AW. An entry is written as time, callsign, sent, heard.

**Tried on the page:** 20 random uploads against a separate model, with moves, ties, both formats, adding and replacing, in Chromium too. Files that were cut off or joined. Slow, lost and late requests, with corrections, reloads, Back and Cancel in between. A restart and an ended session, wrong clocks, callsigns such as `//1A`, and whether a rival's browser gets anything when I log. **On the built server:** a visitor, an operator and a manager asking for an open log, eight confirmations at once, kills and restarts, and 150 full logs. No proved rule was broken, and no log leaked.

### Bugs
**1. A manager whose device's clock is fast can close a running contest with no warning that it's still on.**
- Input: at 09:55, with the device 7 minutes fast, open the contest and press "Close the logs".
- Right: the question says "The contest is still on the air." NOTES.md says that a manager "is warned if the contest is still on", and that "a device's clock may be wrong by any amount".
- Seen: the page says "10:02 UTC" and "Logs due", and the question lacks that sentence. The logs close for good at 09:55, and Ann's next contact is refused. The same happens at 09:00 with a clock 65 minutes fast. With one 65 minutes slow, the contest is "Coming up" at 09:00 and has no "Close the logs", though a manager can close "at any time after the start".

**2. A contact in joined ADIF files isn't counted or listed at all, if it lacks its `<EOR>` and the next file's header follows.**
- Input: choose this file at 09:00.

      Log 1 <EOH>
      <CALL:4>K2BO <QSO_DATE:8>20270301 <TIME_ON:4>0830 <STX:1>1 <SRX:1>4 <EOR>
      <CALL:4>N3CY <QSO_DATE:8>20270301 <TIME_ON:4>0841 <STX:1>2 <SRX:2>17
      Log 2 <EOH>
      <CALL:4>K4DI <QSO_DATE:8>20270301 <TIME_ON:4>0850 <STX:1>3 <SRX:1>9 <EOR>

- Right: 2 new, and record 2 left out as unreadable. NOTES.md says that "every contact in a file is counted just once", and README.md that a record with no `<EOR>` can't be read. The first three lines alone do list record 2.
- Seen: 2 new, 0 already there and 0 left out. Nothing mentions N3CY, so she and Cy both lose the contact unwarned.

### For the owner to decide
Each of these was seen, and could be what's wanted.
1. **A Cabrillo file that's cut off is taken as whole.** With no `END-OF-LOG:`, and a last line that ends `599 002 N3CY 599 01` for `017`, it gives 08:41 N3CY 2 1 as new, with nothing left out and no warning. Replacing then removes the right entry.
2. **Adding a file again after correcting one of its entries logs that contact twice.** Upload 08:41 N3CY 2 17, correct it to heard 71, and add the same file: the log has both. The preview lists it as new, with no warning. That follows the ticket's "already there", but NOTES.md says that uploading again "never logs a contact twice".
3. **Adding a file again with another move logs its contacts twice,** after a warning. This is the open question in NOTES.md.
4. **A Cabrillo signal report can be anything.** `W1AW 001 05 K2BO 004 14`, with a zone after each number, is read as sent 5 and heard 14.
5. **A preview's "now" stands still.** Choose a file at 09:00, and at 09:19 move a contact to 09:06. It's left out, with "hasn't come yet. It's 09:00 UTC now."
6. **The form takes no second contact while one is on its way.** Offline, or with a slow reply, the next contact's callsign and number are only quoted in a notice, and have to be typed again.

These limits are already in README.md or NOTES.md, and still cost an operator:
- Another's miscopied number costs me my point, in both of README.md's cases. So does their miscopy of my callsign.
- 150 logs that each have 50 stations 20 times in one minute can't be closed. Nor can 120 of them, but 110 can. The manager is told to "ask for less at once", and not to take stations out.
- A second account can confirm its owner's contact, for a point.
- If a device's clock is put back 7 minutes while it's offline, and is put right while a contact from 09:00 waits, that's logged at 08:53 with no warning.

## 2027-01-09, a second review, at 6ea8307
The code is as it was for the review above, and this one looks where that didn't. The contest is the same, and Bo is K2BO.

**Tried on the page, in Chromium:** the entry form from the keyboard, and what it does after a save that it isn't sure of. Announcing and editing across both changes of summer time, and two managers editing at once. Double clicks on People, a shared computer, a session that ends and another person signing in, ten tabs, and addresses that are wrong or forbidden. **On the built server:** joining with an address that's invited, taken or disabled, 1,200 invitations, and data that was saved before leavings were recorded. 400 stations with planted slips, across midnight and New Year, closed in a second, and after a restart every count and place was as planted. No proved rule was broken, and no log leaked.

### Bugs
Both were also seen on the built server, in Chromium.

**1. The time box says "now", but the contact is logged at an earlier minute.**
- Input: online, at 09:00, type K2BO and press Enter. The form says that Heard is required. Ann gets through to Bo at 09:10, types 4 in Heard, and presses Enter. Bo logs 09:10 W1AW 4 1.
- Right: the box shows the minute that the contact will get, so that she can type another. NOTES.md gives a contact the minute of its first press, even a refused one, and says that "the time box then shows that minute, if it's known". The page had been in touch with the server throughout, and it does show 09:00 after a press that fails offline.
- Seen: the box says "now" from 09:00 to 09:10, and then the form says "Logged K2BO." The entry is 09:00 K2BO 1 4, and neither station scores. A first press with 0 in Heard also leaves the box at "now".

**2. The form says "Logged K2BO." when the log has no such entry.**
- Input: log K2BO, heard 4, and let it be saved with no reply, until the form says "This may or may not have been saved. Please check." That happens if each try's reply is lost for a minute, or if one is lost and the session then ends. With the connection back, and signed in, delete the entry that's now in the log, so as to send it afresh. Press "Log it" on the contact that's still in the form.
- Right: the log has 09:00 K2BO 1 4, or else the form says that it wasn't logged, and keeps it. NOTES.md says that "one contact is logged once, however often I press 'Log it' and whatever the network does".
- Seen: the form is cleared and says "Logged K2BO.", and a notice says "That was the same as your earlier try, so it's been saved only once." The log is empty.

### For the owner to decide
Each of these was seen, and could be what's wanted.
1. **"Sent" can change in the middle of a contact, and the other operator is then blamed.** Ann's log has one entry, with sent 1. She types K2BO and 4, and sends him the 002 that the form shows. Before pressing "Log it" she deletes the old entry, and the box goes to 001 with no notice. Bo loses his point, with "W1AW sent 001, but you logged 002." It also goes from 001 to 002 if she corrects K2B0 to K2BO in the form, after a save with no reply.
2. **Entering again can suggest another callsign than the one that was taken out.** Ann has also entered a newer contest, as W1AW/P. Below "Your station W1AW was taken out", the box has W1AW/P. If she just presses "Enter the contest", she and Bo both lose their contact.
3. **A manager can put another name on a taking-out, even after closing.** Mo takes out W1AW, and the logs are closed. He then changes his name to Bo's, and the results say that Bo took it out. NOTES.md allows the new name, but also says that a station "only leaves in the name of" whoever did it.
4. **A manager can disable a rival's account during the contest.** She's signed out, and her next contact is refused with "Your session has ended." Unlike with a taking-out, she isn't told who did it.
5. **After a save that the page isn't sure of, the next press isn't sent if anything differs.** It gets "Your earlier try was saved, so this one wasn't sent", and a second press goes through. That's so for a corrected number, which NOTES.md says the entry gets, and for a new contact after Escape.
6. **Rubbing out a letter of the callsign, and typing it again, starts a new contact.** One that had waited offline for 5 minutes is then logged 5 minutes late.
