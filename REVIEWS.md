# Reviews

## January 9, 2027, at 7c6e3ab

I read the code, and drove the built page in Chromium with a clock that I could set, logging its notifications and whether each chime's audio ran. Unless it says otherwise, a case has the ticket's day, with prompts at 10:12, 11:30, 12:55, 2:00, 3:00 and 4:00.

These were right: putting off two prompts and their returns; double clicks on the prompt, on Remove and on "Not at work"; double taps on a phone and a tablet; Week's and Team's shares and ranges, against exact fractions for three unevenly sampled diaries; team files that were repeated, cut short, edited or reformatted; a backup, an erase and a restore; six odd time zones, and hours or time off that begin as the clocks go forward. With ten years of 12 prompts a day, every screen opened within 0.3 seconds. I found no wrong share or verdict, and no proved rule that failed.

### Bugs, worst first

1. **The chime is silent after the page is opened or reloaded, and nothing says so.**
   - *Input:* Leave "Play a chime" on. Reload at 10:11, or open the page in a new tab, and don't click in it. That's how a pinned tab starts each morning, and Settings suggests pinning it.
   - *Right:* README.md says that the page calls by a chime. If the browser won't allow one yet, the page should say that it needs a click, since a prompt that isn't heard ends as a miss.
   - *Seen:* At 10:12 the chime's audio stayed suspended, and played nothing. There was no warning, and the switch was still on. The title and the notification worked, so someone without notifications has only the title. After one click, the 11:30 chime ran.

2. **Once a fast clock is put right, the page stops calling until the wrong time comes round.**
   - *Input:* With the tab open at 9:30, set the device's clock to 3:30 PM, and look at the tab. Set the clock back to 9:31, and leave the tab open.
   - *Right:* Each of the day's prompts gets a chime and a notification when it comes. README.md's limits about the clock are only for days that were drawn early, and for the 30 minutes' wait.
   - *Seen:* The prompts at 10:12, 11:30, 12:55 and 2:00 had neither, though the card and the title asked. The next call was at 4:00. A reload ends the silence.

3. **After one failed save, a tab can call for a prompt that has an answer, and can't save even when there's room.**
   - *Input:* Open two tabs. With storage full, answer the 10:12 prompt in the first, which warns that it couldn't save. Free the storage. Put off the 11:30 prompt in the first tab at 11:31, and answer it in the second at 11:35. Answer the 12:55 prompt in the first.
   - *Right:* No call after 12:01, by the ticket's "The page never calls for a prompt that has an answer" and its case 6. The 12:55 answer is saved, as it is if the second tab saved nothing.
   - *Seen:* The first tab chimed and notified for the 11:30 prompt, and showed it as "Waiting". Its 10:12 and 12:55 answers never reached storage, and its warning went on blaming full storage. Neither tab had all three answers.

4. **Questions gives a verdict about an activity that the diary doesn't have.**
   - *Input:* Add an activity, answer half of the prompts with it, and choose it in "Do I spend more than 20% of my time on…". From another tab, replace the saved diary with one that lacks it, as restoring an older backup does.
   - *Right:* The question moves to an activity that exists, or asks for one.
   - *Seen:* The activity's box went blank, and "Yes" became "No, less. So far it's 0% against 20%".

5. **"Can't remember" in the example outlasts the example.**
   - *Input:* Open the example, skip to the next prompt, and answer it. Press "Can't remember" on the 2:14 PM prompt. Leave the example, and open it again.
   - *Right:* It opens with the 2:14 PM prompt on the card, as before. Its banner says that nothing is saved, and it does forget answers.
   - *Seen:* There's no card, and that row offers "Answer".

### For the owner to decide

README.md gives the first six as limits. I left out those for team files, which the ticket accepts.

- **Not every prompt can be put off,** though the ticket says that any can. At 11:41:30, the button for the 10:12 prompt was disabled.
- **A prompt that's put off doesn't always come back.** I put one off at 10:13, and moved the clock on to 12:13, as if the laptop had slept. It was missed, with no call.
- **Five Mondays can pass for a month.** Someone whose Mondays are all meetings, and who was away on March's other days, was told "Meetings rose by 80 points".
- **At one prompt a day, the hours can double.** With "Not at work" and Meetings on alternate days, Week gave Meetings "31–40 h" of 40, and no time away. For someone who works half of each day, it's 20.
- **Time off can't reach days that a wrong clock drew.** After the clock was briefly 19 days fast, eight days of a pause counted as 48 missed prompts.
- **In a long diary, Week's "about 19 times in 20" is too strong.** With 3,000 answers and a true share of 7%, I calculate that the range shown holds the truth 87% of the time.
- **"Answer" doesn't always put its prompt on the card.** With the 10:30 prompt waiting, "Answer" on the 10:12 row left the 10:30 one in front, so the next tap would go to that.
- **The CSV files have no byte-order mark.** Stet's guide to its CSV writer says that Excel then garbles a name such as "Enquêtes". I had no Excel to try.

## January 9, 2027, at 6e4cd88

The code is the same as in the review above, so its findings stand, and aren't repeated. I drove the built page in Chromium with a clock that I could set, and looked mostly at changes to the list of activities, Settings, Record and the example. Unless it says otherwise, a diary has 6 prompts on each weekday from 9:00 to 17:00, all answered.

These were right: digits from the number pad or an AZERTY keyboard, and no answer from Ctrl or Alt with one; typing a name while a prompt comes; notes with a formula, a NUL or half an emoji, after a reload and as CSV; a prompt put off across midnight; a double tap on the card that lands on Undo; a pause until the year 9999; storage that's turned off, or cleared while the page is open; restoring an older backup; coming back by Back after another tab has answered; and German, Persian, Thai and Arabic browsers. Team with 50 people and 302 activities, 32 kept questions on five years, and making up 366 days each took under half a second. I found no proved rule that failed, and didn't listen to a chime or see a real notification.

### Bugs, worst first

1. **Questions gives a settled verdict on an activity from days when it couldn't be chosen, with no warning.**
   - *Input:* Keep a diary from December 1 to February 26, and then add Training. Ask "Do I spend more than 20% of my time on Training?" at once. Ask again on March 26, having given Training to half of March's 120 prompts.
   - *Right:* No verdict at first, since no prompt has offered Training, and then not "No". At the least, it needs the warning that Months and a question about a change give when the list has changed. The spec asks for an honest estimate.
   - *Seen:* At once, it said "No, less. So far it's 0% against 20%… No more days are needed", and Precision said "0%, give or take 2". On March 26 it said "No, less. So far it's 12% against 20%, a difference of −8 ± 4", and Week gave Training "3–7 h" of 40. Neither screen mentioned the list. Questions says only that it judges "the whole diary".
   - *Retiring one does the same:* After ten days with half the answers on Meetings, I retired it, and asked about 42%. The forecast was "About 25 more working days", though no more answers could name it. After those days, with that work under "Something else", it said "No, less. So far it's 14%".

2. **Turning the chime off in the example turns it off for the real diary.**
   - *Input:* Open the example, go to its Settings, and turn off "Play a chime". Leave the example, and wait for a prompt.
   - *Right:* The real prompt chimes, since the banner above that switch says "Try anything, since nothing here is saved."
   - *Seen:* The 10:12 prompt had a notification and no chime, and the switch was still off after a reload.

3. **Time off ends a day early after a trip west.**
   - *Input:* In Berlin, on March 1, pause with "Back at work on" March 10. Open the page in Los Angeles on March 5, and leave it open until the morning of March 10.
   - *Right:* No prompt on March 9, which is a day of leave in both places.
   - *Seen:* "Paused until Wednesday, March 10" became "Paused until Tuesday, March 9". That afternoon got two prompts, and Week counted both as missed.

4. **Record's search can't find a prompt by its time.**
   - *Input:* With a prompt at 11:30 on every day of February, search for "11:30", "11:30 AM" or "Feb 10 11:30".
   - *Right:* The rows that show that time. "Feb 10", from the same cell, is found.
   - *Seen:* No rows.

### For the owner to decide

- **Adding an activity can take back a real change between two finished months.** With Meetings at 37 of 120 answers in January and 60 of 120 in February, Months gave "2 real changes". I added an activity on March 6, and it gave "No change to report", with no warning. The margins are widened for the activities on offer now, even one that neither month had.
- **Setting up the list before the first prompt counts as a change to it.** I retired Enquiries just after starting a diary, before its first working day began. Two months later, Months still warned that "Your list of activities changed in this time", though every prompt had the same list.
- **Erasing leaves a damaged diary's text behind.** I cut a saved diary short, started a new one, and erased that. The dialog said "Every answer and note will go", but the old notes were still in storage as "diary.unread", which the page has no way to remove.
- **A diary that's started after the example opens on the example's last screen.** After Team, "Leave the example" and "Start my diary", I was on an empty Team. That has neither "Notify me" nor "Keep this tab open", so a newcomer may never be called.
- **A prompt can come out of sight.** With Record scrolled down, the card arrived above the top of the window, and the page stayed where it was.
- **A new name can be refused unseen.** I renamed Meetings to "Meetings, calls and presentations", which is too long, and clicked Week. The old name stayed, and no message was shown.
