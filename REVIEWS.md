# Reviews

## January 9, 2027, at 7c6e3ab

I read the code, and drove the built page in Chromium with a clock that I could set, logging its notifications and whether each chime's audio ran. Unless it says otherwise, a case has the ticket's day, with prompts at 10:12, 11:30, 12:55, 2:00, 3:00 and 4:00.

These were right: putting off two prompts and their returns; double clicks on the prompt, on Remove and on "Not at work"; double taps on a phone and a tablet; Week's and Team's shares and ranges, against exact fractions for three unevenly sampled diaries; team files that were repeated, cut short, edited or reformatted; a backup, an erase and a restore; six odd time zones, and hours or time off that begin as the clocks go forward. With ten years of 12 prompts a day, every screen opened within 0.3 seconds. I found no wrong share or verdict, and no proved rule that failed.

### Bugs, worst first

1. **The chime is silent after the page is opened or reloaded, and nothing says so.**
   - *Input:* Leave "Play a chime" on. Reload at 10:11, or open the page in a new tab, and don't click in it. That's how a pinned tab starts each morning, and Settings suggests pinning it.
   - *Right:* README.md says that the page calls by a chime. If the browser won't allow one yet, the page should say that it needs a click, since a prompt that isn't heard ends as a miss.
   - *Seen:* At 10:12 the chime's audio stayed suspended, and played nothing. There was no warning, and the switch was still on. The title and the notification worked, so someone without notifications has only the title. After one click, the 11:30 chime ran.

2. **Once a fast clock is put right, the page stops calling until the wrong time comes round.**
   - *Input:* With the tab open at 9:30, set the device's clock to 3:30 PM, and look at the tab. Set the clock back to 9:31, and leave the tab open.
   - *Right:* Each of the day's prompts gets a chime and a notification when it comes. README.md's limits about the clock are only for days that were drawn early, and for the 30 minutes' wait.
   - *Seen:* The prompts at 10:12, 11:30, 12:55 and 2:00 had neither, though the card and the title asked. The next call was at 4:00. A reload ends the silence.

3. **After one failed save, a tab can call for a prompt that has an answer, and can't save even when there's room.**
   - *Input:* Open two tabs. With storage full, answer the 10:12 prompt in the first, which warns that it couldn't save. Free the storage. Put off the 11:30 prompt in the first tab at 11:31, and answer it in the second at 11:35. Answer the 12:55 prompt in the first.
   - *Right:* No call after 12:01, by the ticket's "The page never calls for a prompt that has an answer" and its case 6. The 12:55 answer is saved, as it is if the second tab saved nothing.
   - *Seen:* The first tab chimed and notified for the 11:30 prompt, and showed it as "Waiting". Its 10:12 and 12:55 answers never reached storage, and its warning went on blaming full storage. Neither tab had all three answers.

4. **Questions gives a verdict about an activity that the diary doesn't have.**
   - *Input:* Add an activity, answer half of the prompts with it, and choose it in "Do I spend more than 20% of my time on…". From another tab, replace the saved diary with one that lacks it, as restoring an older backup does.
   - *Right:* The question moves to an activity that exists, or asks for one.
   - *Seen:* The activity's box went blank, and "Yes" became "No, less. So far it's 0% against 20%".

5. **"Can't remember" in the example outlasts the example.**
   - *Input:* Open the example, skip to the next prompt, and answer it. Press "Can't remember" on the 2:14 PM prompt. Leave the example, and open it again.
   - *Right:* It opens with the 2:14 PM prompt on the card, as before. Its banner says that nothing is saved, and it does forget answers.
   - *Seen:* There's no card, and that row offers "Answer".

### For the owner to decide

README.md gives the first six as limits. I left out those for team files, which the ticket accepts.

- **Not every prompt can be put off,** though the ticket says that any can. At 11:41:30, the button for the 10:12 prompt was disabled.
- **A prompt that's put off doesn't always come back.** I put one off at 10:13, and moved the clock on to 12:13, as if the laptop had slept. It was missed, with no call.
- **Five Mondays can pass for a month.** Someone whose Mondays are all meetings, and who was away on March's other days, was told "Meetings rose by 80 points".
- **At one prompt a day, the hours can double.** With "Not at work" and Meetings on alternate days, Week gave Meetings "31–40 h" of 40, and no time away. For someone who works half of each day, it's 20.
- **Time off can't reach days that a wrong clock drew.** After the clock was briefly 19 days fast, eight days of a pause counted as 48 missed prompts.
- **In a long diary, Week's "about 19 times in 20" is too strong.** With 3,000 answers and a true share of 7%, I calculate that the range shown holds the truth 87% of the time.
- **"Answer" doesn't always put its prompt on the card.** With the 10:30 prompt waiting, "Answer" on the 10:12 row left the 10:30 one in front, so the next tap would go to that.
- **The CSV files have no byte-order mark.** Stet's guide to its CSV writer says that Excel then garbles a name such as "Enquêtes". I had no Excel to try.
