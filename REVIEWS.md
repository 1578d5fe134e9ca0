# Reviews

## 2027-01-09, at 8e38287
The contest below runs 08:00–10:00 UTC on 2027-03-01, with a tolerance of 3. Ann is W1AW. An entry is written as time, callsign, sent, heard.

**Tried on the page:** 20 random uploads against a separate model, with moves, ties, both formats, adding and replacing, in Chromium too. Files that were cut off or joined. Slow, lost and late requests, with corrections, reloads, Back and Cancel in between. A restart and an ended session, wrong clocks, callsigns such as `//1A`, and whether a rival's browser gets anything when I log. **On the built server:** a visitor, an operator and a manager asking for an open log, eight confirmations at once, kills and restarts, and 150 full logs. No proved rule was broken, and no log leaked.

### Bugs
**1. A manager whose device's clock is fast can close a running contest with no warning that it's still on.**
- Input: at 09:55, with the device 7 minutes fast, open the contest and press "Close the logs".
- Right: the question says "The contest is still on the air." NOTES.md says that a manager "is warned if the contest is still on", and that "a device's clock may be wrong by any amount".
- Seen: the page says "10:02 UTC" and "Logs due", and the question lacks that sentence. The logs close for good at 09:55, and Ann's next contact is refused. The same happens at 09:00 with a clock 65 minutes fast. With one 65 minutes slow, the contest is "Coming up" at 09:00 and has no "Close the logs", though a manager can close "at any time after the start".

**2. A contact in joined ADIF files isn't counted or listed at all, if it lacks its `<EOR>` and the next file's header follows.**
- Input: choose this file at 09:00.

      Log 1 <EOH>
      <CALL:4>K2BO <QSO_DATE:8>20270301 <TIME_ON:4>0830 <STX:1>1 <SRX:1>4 <EOR>
      <CALL:4>N3CY <QSO_DATE:8>20270301 <TIME_ON:4>0841 <STX:1>2 <SRX:2>17
      Log 2 <EOH>
      <CALL:4>K4DI <QSO_DATE:8>20270301 <TIME_ON:4>0850 <STX:1>3 <SRX:1>9 <EOR>

- Right: 2 new, and record 2 left out as unreadable. NOTES.md says that "every contact in a file is counted just once", and README.md that a record with no `<EOR>` can't be read. The first three lines alone do list record 2.
- Seen: 2 new, 0 already there and 0 left out. Nothing mentions N3CY, so she and Cy both lose the contact unwarned.

### For the owner to decide
Each of these was seen, and could be what's wanted.
1. **A Cabrillo file that's cut off is taken as whole.** With no `END-OF-LOG:`, and a last line that ends `599 002 N3CY 599 01` for `017`, it gives 08:41 N3CY 2 1 as new, with nothing left out and no warning. Replacing then removes the right entry.
2. **Adding a file again after correcting one of its entries logs that contact twice.** Upload 08:41 N3CY 2 17, correct it to heard 71, and add the same file: the log has both. The preview lists it as new, with no warning. That follows the ticket's "already there", but NOTES.md says that uploading again "never logs a contact twice".
3. **Adding a file again with another move logs its contacts twice,** after a warning. This is the open question in NOTES.md.
4. **A Cabrillo signal report can be anything.** `W1AW 001 05 K2BO 004 14`, with a zone after each number, is read as sent 5 and heard 14.
5. **A preview's "now" stands still.** Choose a file at 09:00, and at 09:19 move a contact to 09:06. It's left out, with "hasn't come yet. It's 09:00 UTC now."
6. **The form takes no second contact while one is on its way.** Offline, or with a slow reply, the next contact's callsign and number are only quoted in a notice, and have to be typed again.

These limits are already in README.md or NOTES.md, and still cost an operator:
- Another's miscopied number costs me my point, in both of README.md's cases. So does their miscopy of my callsign.
- 150 logs that each have 50 stations 20 times in one minute can't be closed. Nor can 120 of them, but 110 can. The manager is told to "ask for less at once", and not to take stations out.
- A second account can confirm its owner's contact, for a point.
- If a device's clock is put back 7 minutes while it's offline, and is put right while a contact from 09:00 waits, that's logged at 08:53 with no warning.
