# Random Moment Work Diary

This diary shows where your working week goes, without a timesheet. At a few random moments each day, it asks what you're doing, and you answer with one tap. From those answers it estimates each activity's share of your time, and says how far to trust each figure.

It's a web page with no server, so the diary stays in your browser. It's written in Stet, whose pages are experimental.

## Try it

Run this in the project's folder, and open http://127.0.0.1:8080.

    stet run --watch

Your own answers take a few weeks to add up, so begin with the made-up diary of a statistician's autumn. Nothing that you do in it is saved.

1. Press **Look around an example**.
2. A card says "Chance picked 2:14 PM", and asks "What are you doing?" That's a *prompt*. Press **Meetings**, or the key 4.
3. Open **Week**. Its table begins with these rows.

| Activity | Share | Of 40 hours | With misses | Answers |
|-|-|-|-|-|
| Analysis | 23% ± 5 | 7–12 h | 22–27% | 95 |
| Data cleaning | 20% ± 5 | 6–10 h | 20–24% | 106 |
| Meetings | 17% ± 5 | 4–9 h | 17–21% | 79 |

- **Share** says that about 23% of her working time goes on Analysis. The 5 is the margin of error, so the truth is very likely between 18% and 28%, if the missed moments were like the rest.
- **Of 40 hours** says the same in hours, which is 7 to 12 a week.
- **With misses** allows for the prompts that she never answered. Of her 476 prompts, 403 were answered on time, 53 were late and 20 were missed. Analysis would be 22% if none of those 20 was Analysis, and 27% if they all were.
- **Answers** is a plain count. Data cleaning has more answers but a smaller share, because she asked for more prompts in the weeks when she did most of it. A day counts for its length, however many prompts it had.

Now open **Months**. It says "Writing up rose by 32 points give or take 13", from October to November. Meetings is 13 points lower, but its margin is 14. That could be chance, so it isn't announced.

## Keep your own diary

Press **Leave the example**, give your working hours, and press **Start my diary**. Open **Today**, press **Notify me**, and leave the tab open.

When a prompt comes, the page *calls* you with a chime, a notification and the tab's title. Tap what you were doing just then, or press its digit. An answer is late after five minutes, and the prompt is missed after two hours. If it's a bad time, press **Ask me in 30 minutes**.

- **Today** has the prompt, the day so far, and notes that you volunteer.
- **Week** has each activity's share, its margin of error, its hours, and how far missed prompts could move it.
- **Months** reports the real changes between two months.
- **Questions** answers one such as "Do I spend more than 20% of my time on Meetings?", or says how many more days that would take.
- **Team** makes a file of your monthly totals, and puts up to 50 people's files together, for one month or two.
- **Record** lists every prompt and note, and downloads them as CSV.
- **Settings** has hours, time off, activities, alerts and backups. The example has no alerts or backups, since nothing in it is saved.

## What's proved, and what's only tested

*Proved* means that Stet's prover has shown it for every input. *Only tested* means that it held in the cases that the tests try. *Checked at run time* means that the page checks it each time, and stops or refuses if it's false.

In short, these things are proved:

- Only randomly drawn moments enter the estimates, and no change to a diary moves or drops one.
- Every prompt is counted once, as answered, late, missed or still waiting.
- The shares, the hours and the reach of missed prompts are worked out as the rules below say.
- No change is called real while it's within its margin, or is judged from too few days.
- The right prompts are picked for a call, and one that's put off is due back before it would be missed.
- A team never has two files that say they're from the same diary.
- Erasing your diary, or replacing the one that the page has found, needs your yes.

These things are only tested, and that goes for every rule below:

- The formulas give margins of the right size.
- The page reads the device's clock and time zone correctly, and finds the days that are due.
- Saving and loading keep everything.
- The screens and alerts give the rules the right things, and show what comes back.

The proofs don't rule out the code's stopping with an error. What's proved about changes to a diary doesn't cover erasing it or restoring a backup, which replace all of it.

The rest of this page is for reference. It gives the rules for [the estimates](#the-estimates), [changes and questions](#changes-and-questions), [calls](#calls), [your data](#your-data) and [the team](#the-team), and then [other known limits](#other-known-limits) and [a guide to the code](#working-on-the-code).

## The estimates

**Only randomly chosen moments enter the estimates.** A working day is cut into equal stretches, and one moment is drawn in each. Every working day has the same hours, which last at least an hour and don't cross midnight. A drawn day keeps its moments, so new hours and time off begin with the next day.
- *Proved:* Each moment is drawn in its own stretch, to the second, and within the day's hours. Once a day is drawn, no change to the diary adds, drops or moves any of its moments. Adding or removing a note leaves every day as it was. The estimates are worked out from one list, and nothing but those days' prompts can get into it.
- *Checked at run time:* A diary that's loaded from storage or a backup is refused unless each moment is in its own stretch. Beyond that it's trusted, so whoever edits one can choose its moments and its answers.
- *Only tested:* Every second of the day has the same chance, one moment doesn't give away the next, and each diary has moments of its own. The screens make their figures from that list.
- *Its limit:* Today's moments are hidden on the page, but are in its storage and its backups.

**Every prompt is counted as answered, late or missed.** It's answered within five minutes, late after that, and missed if it has no answer after two hours. Until then it's counted as waiting. Late answers are used like any other, since their moments were still random. "Not at work" is an answer too, and takes its moment out of the shares. It alone can be given to a missed prompt, which then counts as late. The page takes your word for it, and shows how many there are.
- *Proved:* The estimates' list has every prompt that has come, once, with the status that those limits give it. Each of the four counts is of just the prompts with that status, and they add up to its length.
- *Proved:* The diary takes an answer, with its time, just when the prompt is waiting, or when it was missed and the answer is "Not at work". No other prompt changes. An answer is never written over, and only Undo removes it. After two hours, an activity can't be given or undone.

**Days when the page was closed have their prompts too.** They're drawn by the clock of the place where it's next opened. A diary that isn't opened for over a year only draws the last 366 days.
- *Proved:* Each working day that's found to be due is drawn, if it has from a minute to 25 hours to sample, and no other day is. A new day has no answers, and part of a day gets its share of the prompts. No day goes in before one that has begun, even in another time zone.
- *Only tested:* The days that are found to be due are compared with a model that watches the clock, through random changes of hours and time off, in random time zones. They're also tested as the clocks go forward, and after a trip west. It's also only tested that the page draws those days before each change, and that two tabs keep each other's answers.
- *Its limit:* Days that were drawn early, while the device's clock was wrong, stay as they are, since no prompt may leave the record. New hours and time off don't reach them.

**A heavily sampled day counts for no more than another.** Each prompt stands for its day's length divided by its number of prompts.
- *Proved:* A day's weights add up to exactly its length. An activity's share is its weight among the answers that name an activity, to the nearest point. Once there's such an answer, every activity that's on offer or was named has a row.

**Time away from work is never credited to an activity's hours.** Its hours are its part of the whole scheduled week, in which a "Not at work" moment is time that wasn't spent on it. The hours are of the week now set, whichever period is chosen.
- *Proved:* That part is the activity's weight among all the answers outside days off, to the nearest point. The hours that weren't spent at work are the weight of "Not at work" among those answers, to the nearest hour.
- *Proved:* The range of hours is that part, give or take its margin, rounded outward to whole hours. It stops at the end of the week, which may be 37.5 hours, and in which each working day counts once. It includes the activity's unrounded hours, and its low end plus all the time away fits in the week.
- *Checked at run time:* The part's margin is at least one point, which that last proof relies on.
- *Only tested:* That margin is the right size. On simulated months with time away, the range holds the true hours at least 95% of the time.

**A day off counts for no more than a paused day.** A day off is one on which every prompt that has come was answered "Not at work". Its prompts are counted, but it changes no share, hours or forecast.
- *Proved:* Just those days are left out of the activities' parts of the week, the hours that weren't spent at work, and a forecast's pace. The shares and their ranges are the same as if it had been paused.
- *Only tested:* The margins are the same too.
- *Its limit:* With very few prompts a day, a short day can look like a day off, since they may all miss the time that you worked. The hours then come out too high, and forecasts too short. At one prompt a day, every "Not at work" is a day off. A day is never mistaken if you worked through one whole stretch of it, which at 8 prompts in 8 hours is one of those hours.

**The possible effect of missed prompts is shown.** Each share has a range, from none of them being that activity to all of them. Week also says how far they could move its hours.
- *Proved:* The range has just those two ends, each to the nearest point. However any of the missed prompts might have been answered, the rounded share would be in it.
- *Proved:* The figure for the hours is the missed prompts' part of the week, rounded up. Counting their time, however it was spent, moves no activity's hours, or the time away, by more than that.
- *Its limit:* Marking a day's last misses as "Not at work" can make it a day off, which takes its other prompts out too, and can move the hours further.

## Changes and questions

**No change is announced while it lies within the margin of error.** Nor is one that the missed prompts could bring back inside it.
- *Proved:* A difference is called real just when it clears its margin with the missed prompts all against it. Rounding to whole points never carries one over the margin.
- *Proved:* When two months are both long enough, as below, every activity in use is compared, with the margin of both months together, widened for the number of activities. A point on a month-by-month chart is marked for a line just when that comparison with the point before is real. A question compares the shares that it names, with the margin for its kind, and one about a change is judged as two months are.
- *Only tested:* The margins are the right size. Each kind is compared with a slow model of the method below on random diaries, and with figures worked out separately. A share's margin covers the truth at least 95% of the time, both by exact calculation for 1 to 40 answers of equal weight, and on simulated months with uneven sampling. On those months, so does the margin between two activities. Months of the same work set off a false alarm less than 5% of the time, even if one activity's prompts are all missed in one of them.
- *Its limit:* A share is shown to the nearest point, and its margin doesn't allow for that. This starts to tell at about 1,500 answers, when margins are a point or two. At worst, the truth is then in the range that's shown only about 85% of the time. It doesn't affect which changes are called real.

**Nothing is judged from a period that's too short.** A period is too short until an activity has been named on as many different days as the week now set has working days. One answer, on time or late, makes a day count, and misses, "Not at work" and notes don't. Months leaves out a month that's too short, and names it unless no answer in it named an activity. Questions says "Too early to say", and offers only finished months that are long enough. Week gives its figures with a warning. A short month's answers still count as part of a longer period, and a month that's long enough but isn't over is marked "so far".
- *Proved:* Just those days are counted, each once. Two periods are compared just when both are long enough. The charts have a point for each month that's long enough, up to six, and for no other, so no line starts or ends at a short one. The months that are found to be left out are just those that have an activity but are too short.
- *Proved:* A question gets figures, a verdict or a forecast just when the prompts that count for it, as below, are long enough. For one about a change, that's the named month and all that follows it, each by itself. If the week has more than one working day, one day's answers are never enough.
- *Only tested:* The months are in order, so that those six are the latest. The screens give these rules the week now set, and say what's missing. Week warns of a short period.
- *Its limit:* Any days will do, so enough days can still be unlike a whole week. If Mondays are unlike your other days, a month with answers on five Mondays alone can show a real change, though every week is the same.

**A prompt that didn't offer an activity never counts for or against it in a Limit, Compare or Precision question.** Those count the prompts, misses included, that came while every activity in the question was on offer, and say how many that is if any are left out. A prompt is left out too if one of them was retired while it waited, and it was then answered with an activity from the shorter list. Change counts every prompt, as Months does. Week keeps its figures, and names each activity in its table that wasn't on offer for all of the period's prompts.
- *Proved:* Such a question's shares and margin come from one list of prompts. By the diary's record of what was on offer, none of them came while an activity in the question was off the prompt.
- *Only tested:* The record is right, and just the right prompts are left out. They're compared with a model that looks at each prompt's card, through random changes to the list. A forecast's pace comes from the same prompts, and Week and Questions say what they should.
- *Its limit:* A diary or backup from before the page kept that record has only the date of each change, and not its activity. Nothing is left out for such a change, so an activity that was added or retired then is still judged by prompts that didn't offer it, even later ones. Week and Questions give Months' warning whenever the change's date is in their period, so a month that ended before it has none.
- *Its limit:* A change is timed by the device's clock, so one that's made while the clock is wrong is misplaced by as much.

**A question that isn't settled is told how many more days it would take,** unless it's about a retired activity. It then says so, and has no forecast.
- *Proved:* Of the questions that aren't settled, just those about a retired activity are told so in place of a forecast. The next line is about the others.
- *Proved:* A forecast expects the same proportion of prompts to name an activity as so far, leaving out days off and prompts that are still waiting. It never expects more answers than prompts. The forecast is the first number of days, up to 500, at which the margin foreseen would settle the question, and one is given whenever there's such a number. Missed prompts are only blamed when the difference alone would clear the margin.
- *Only tested:* The margin that's foreseen after some days at that pace is what more days of the same then give.

**How margins and forecasts are made.** A margin is the distance to the far end of a 95% Wilson interval with a continuity correction, rounded up. Its sample size is Kish's effective one, or the one that the estimate's own variance implies if that's smaller. It takes no credit for the equal stretches, so it errs on the wide side. Margins for changes have Bonferroni's correction for the number of activities. For the team, each person's answers are first scaled to add up to their week.

A forecast is the first number of days, up to 500, at which the margin would be narrow enough if the shares stayed as they are, and the same proportions of prompts were missed or answered "Not at work". It counts working days, so days off are left out of those proportions.

## Calls

**While the tab is open and awake, every prompt gets its call, unless it has an answer.** That's one chime and one notification when it comes, even if several prompts are found at once, as on waking. It has another each time that it returns from being put off. Undo, "Answer" and a reload bring no call, and nor does a prompt that came before the page was opened. If a fast clock is put right, a prompt that it showed early is asked afresh when it really comes, unless it was answered. For a prompt that's over five minutes old, the title and a new notification ask about its moment, as the card does. The example doesn't call.
- *Proved:* Each time that the page looks, a prompt that's still to come is owed a first call, whatever the clock has shown before. Every waiting prompt that's owed one is picked. It isn't picked again unless the clock goes back to before it came, or to before the page was opened.
- *Proved:* Of the prompts that were put off, just the waiting ones that are due are picked for another call. No prompt is picked for either kind of call if this tab knows of an answer to it.
- *Only tested:* The page looks at the right time, finds out about another tab's answer, and then chimes and notifies for each prompt that's picked. That's tested with the clock set to random times of one day. There's no call after "Answer", Undo or a reload. No test hears the real chime, or sees a notification close, so those were only tried by hand.
- *Its limit:* The page can't call you once its tab is closed, and a phone's browser won't show its notifications.
- *Its limit:* The page looks at the clock every 30 seconds. If a fast clock is put right just before a prompt that it has already called for, that early call may be its only one.

**While the tab stays open, a prompt that was put off always comes back, unless it has been answered.** "Ask me in 30 minutes" takes it off the card, the title and the "more waiting" count, and its row on Today says when it's due back. If that's after hours, Today says to keep the tab open. When it's back, a newer prompt stays in front of it. Putting off one prompt never hides, delays or silences another.

"Answer", on Today or in Record, ends the wait at once. So does an answer in another tab, after which Undo shows the prompt again. None of this is saved, so a reload or another tab shows the prompt as usual.

The prompt is still late after five minutes, and missed after two hours. So once it's more than 89 minutes old, the button is disabled, and the card says why. That leaves the minute by which a browser may hold back a hidden tab. The example goes by its own clock, and a skip that would leave such a prompt missed stops at its return.
- *Proved:* A waiting prompt can be put off just when it's at most 89 minutes old. It's then due in 30 minutes, and isn't missed by then. Each time that the page looks, no prompt stays away past its time. The compiler checks that putting one off writes nothing to storage.
- *Proved:* Putting off a prompt, or bringing it back by "Answer", changes nothing about whether or when any other is due back, even one at the same moment.
- *Only tested:* The page looks by the right clock, and then shows the prompt. The card, the title, the count, the notification and Today say what they should. The example's skip stops where it should.
- *Its limit:* The wait is by the device's clock. If the device sleeps, or the browser freezes the tab, the prompt comes back on waking. If its two hours are over by then, it's missed, and there's no call.

**The page never lets you think that a silent chime will sound.** A browser may play nothing until the page has had a click or a key press, as after a reload. While that's so and the chime is on, every screen asks for a click. Any click will do, including the one that answers a prompt.
- *Only tested:* The notice is tried in Chromium, and the chimes are counted by a stand-in for the speaker.
- *Its limit:* The page can't tell that its tab or the device is muted.

## Your data

**Your work isn't lost without your knowing.** The page asks before it erases or replaces your diary. A change that can't be saved stays in its tab, under a warning, and the tab tries again every 30 seconds. If another tab saves first, the first tab takes that diary, and says that its own change was lost until you dismiss that. Either way, its next change is saved once there's room. A change to the team that can't be saved is treated in the same way.
- *Proved:* No change to the diary loses a note, other than removing that very note. Erasing a diary, or replacing the one that the page has found, needs a yes. No notice of success pops up without a check that the save worked. The page's only other writes to storage are those that start a diary, draw its days, change it or the team, set the chime, or get going again after a failed save.
- *Only tested:* The page finds out whether there's a diary already. Starting one, or restoring a backup, doesn't ask if there's none, or if the saved one can't be read.
- *Only tested:* A failed save goes as described above. That's tried with random answers in two tabs, as storage fills and is freed.
- *Its limit:* Closing or reloading a tab that shows the warning loses what it couldn't save. A browser has no lock on its storage, so if two tabs save within a few milliseconds, one change may be lost unseen.

## The team

Each person downloads a team file, with their name, their week's length, their activities, and totals for each finished month that's long enough by their own week. A month isn't finished while one of its prompts is still waiting.

Anyone who has a diary can then add those files on Team. Files that are chosen together are added one by one, in the order that the browser gives them. The team is kept in the browser, apart from the diary and its backups. Erasing or restoring a diary leaves it as it is, including a file of your own. The example has a made-up team.

**If nobody's own shares have changed, the team's difference is zero.** Each person counts in proportion to the length of their week, and two months are compared on just the people who have both. Activities are matched by name, ignoring case. Someone who doesn't use an activity has 0% of it, but their missed prompts still count toward the top of its "With misses".
- *Proved:* A team's share, and each end of its range, is the weighted mean of the exact ones in those people's files, to the nearest point. If each person who has both months has the same exact share of an activity in both, its difference is zero. A difference gets its verdict by the rule that Months uses.
- *Only tested:* The margins match the slow model's on random teams. Tests also cover who is named as not counted, which activities get a row and how they're spelled, the order of names, the counts of prompts, and the warning that a list changed.
- *Its limit:* A week's length is the one that was set when the file was made, and it's used for all of that file's months. The same goes for which activities are on offer.

**No diary counts twice.** A diary's later file replaces its earlier one, even under a new name or after a backup was restored. A file knows its diary by a fingerprint, which is made from the random seed that the diary began with.
- *Proved:* The team never has two files with one fingerprint, or more than 50. A file that has been read is refused just when it's older than that diary's present one, another diary's under a name that's taken, or a 51st person's. The team is then as it was. Adding or removing one person changes nobody else's file.
- *Checked at run time:* A file is refused if it's a backup, if its checksum is wrong, or if its totals are impossible, as when there are too few answers for them.
- *Only tested:* A diary's fingerprint is its own, and is the same in its backups. Every real month passes that check of the totals.
- *Its limit:* A file's age is by the clock of the device that made it. A file isn't signed, so whoever forges one with care can choose its figures, or pass as a second person. Two of 50 diaries have the same seed, and are taken for one, about once in three million teams.

**Nothing on Team changes your own answers or figures.** The compiler checks that making a file writes nothing to storage, and that a change to the team is given nothing but the team.
- *Only tested:* Adding and removing people leaves the saved diary, Week, Months and Record as they were. The team is in no backup, and the example's team isn't saved.
- *Its limit:* The team and the diary share the browser's 5 MB. Fifty people with three years each take about 0.6 MB, which is two years of the heaviest diary.

**A team file gives away no note or question, and not the day or time of any prompt or answer.** The code that makes it is never given the notes or the questions. It says when it was made, and in which of its months the list of activities changed.
- *Proved:* It has just the finished months that are long enough, and there's no file without one. For each, it has the numbers of answered, late and missed prompts, the weight of the missed ones, and the sums of each activity's weights and of their squares.
- *Only tested:* Its text has nothing more, and is the same whichever days and moments the answers had.
- *Its limit:* Whoever holds a file can read that person's monthly totals. They can also be worked out on Team, by removing people, and with one person counted they're what Team shows.
- *Its limit:* The seed decides when prompts come, and has only 32 bits. The fingerprint hashes it 200,000 times, so trying every seed takes some 10^15 hashes. That's about half a day on a fast graphics card, after which someone who knew your hours could work out when you're asked, though not what you answered.

## Other known limits

These were found in reviews, and haven't been fixed.

- Time off ends at a fixed moment, which is midnight where it was set. After a trip west, it can end during your last day of leave, and that day then gets prompts.
- Questions can give a verdict on an activity that the diary no longer has. If another tab restores a backup without the chosen activity, its box goes blank, and it's judged as 0%.
- Adding an activity can take back a real change between two finished months, with no warning. The margins are widened for every activity on offer now, even one that neither month had.
- Setting up the list before the first prompt counts as a change to it, so Months warns of that though every prompt had the same list.
- "Answer" doesn't put its prompt on the card while a newer one needs an answer, so the next tap goes to the newer one.
- A prompt can come out of sight. If a screen such as Record is scrolled down, the card arrives above the top of the window, and the page stays where it is.
- "Can't remember" in the example outlasts the example. Until a reload, that prompt is still off the card when the example is opened again.
- A diary that's started after the example opens on the example's last screen. If that isn't Today, a newcomer may never see "Notify me" or "Keep this tab open".
- A new name for an activity can be refused unseen. If you go straight from its box to another screen, the old name stays and no message is shown.
- Record's search finds a prompt by its date, as in "Feb 10", but not by its time, as in "11:30".
- The CSV files have no byte-order mark, so Excel may garble a name such as "Enquêtes". That hasn't been tried in Excel.
- Erasing a diary leaves behind the text of an earlier one that couldn't be read, notes included. It stays in the browser's storage as "diary.unread", which the page can't remove.

## Working on the code

    stet test       # runs the tests, some of them in Chromium
    stet prove      # proves the claims
    stet release    # writes the site to site/dist, which works from any folder

The code is in site/src.

| Where | What it has |
|-|-|
| rules/ | The rules, as plain functions with their claims |
| screens/ and parts/ | The views |
| own.stet | Your saved diary and team, and the device's time. It writes through saving.stet |
| state.stet | The choice between those and the example |
| commands.stet | Each change that someone can make to the diary on show |
| answering.stet | Which prompts need an answer, and both ways of setting one aside |
| calling.stet | Which prompts get a call, which it makes by chime.stet and notifications.stet |
| timekeeping.stet | When the page looks at the clock |
| testing/ | What the page's tests share. The rules' tests share rules/notation.tests |

Of Stet's parts, the page uses the starter's look, data_table, dialog, toasts, tabs, shortcuts, uploads and icons. The screens are links and not tabs, so that Back and a reload keep your place. Its choices are short lists, so they're plain selects and not comboboxes. There's no part for charts, so those are drawn here.
