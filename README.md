# School Download Diary

This is a page for a school whose connection is weak. Teachers log each download, finished or broken. The page learns the speed and the chance of a drop for every hour of the week, says when to start each lesson's files, and flags those that are better brought on a memory stick. It downloads nothing itself. It has no server, and the diary stays in the browser.

It's written in Stet, whose pages are experimental. It has only been tried in Chromium, and on made-up data.

## Running it

    stet run --watch    # serves it at http://127.0.0.1:8080
    stet test           # checks the code and runs its tests
    stet prove          # proves its claims
    stet release        # writes the site to site/dist

## A worked example

A first visit shows a made-up school, which is never saved. These steps replace it with a small diary, and a test follows them on every day of the week.

1. Press **Start our own diary**.
2. Go to **Hours**. Under "When the school has power", press **Sat** and **Sun**, so that all seven days are chosen. Give 08:00 for **On at** and 12:00 for **Off at**, and press **Add these hours**.
3. Press **Log an attempt**. Give 600 for **Whole size in MB**, yesterday for **Day**, 08:00 for **Started at** and 2 for **Hours it ran**. Press **Save attempt**. **Connection** now shows 300 MB/h for those two hours of the week, and no speed for any other.
4. Go to **Lessons**, and press **Add a lesson**. Call it Rivers, and have it start a week from today at 09:00. Make its first file Map, of 60 MB. Press **Add another file**, and make that one Film, of 900 MB. Press **Save lesson**.
5. Go to **Plan**. It says "1 file to download, and 1 to bring on a memory stick."

Map is to start six days from today at 08:00, when the known hours come round again, and has the connection until 08:35. Its row says "Should be here by 08:15 if nothing breaks", "99% in time" and "room for 1 retry". Film is for the stick, since it has to come in one go and those two hours are too short.

The plan is worked out afresh as time passes. So press **Time it** when you start a file, and say how it ended afterward. **Diary** lists the attempts, and **Save a copy**, at the foot of the page, writes the whole diary to a file.

## The words used here

- An **attempt** is one logged download, which finished, broke or was paused. A file either **resumes** after a drop or starts over.
- A file is **wanted** if its lesson hasn't begun, it isn't on a stick, and no attempt at it has finished.
- A **sitting** is one planned stretch of a file's download, and has a row in the plan. A file may have several, to fetch it in parts or to give it a second chance.
- The **stick list** has the files that are better brought on a memory stick.
- A **last try** is the sittings that a file on the stick list still gets once it has been tried.
- The **stopwatch** times the download that's running. Its **held time** is the stretch from its start in which nothing else is planned, and its **kept sittings** are the running file's later ones.
- **Our hours** are the times when somebody is at the computer.
- A **mark** is a time on a multiple of five minutes, such as 08:35.

## The rules

Each subject first gives the rules that are proved for every diary, and then those that are only tested. In short, it's proved that sittings never overlap, never run without power, and never use an hour that nobody has timed. It's only tested that the planner finds good sittings, that its percentages are right, and that the page shows what the rules work out. "Where the proofs stop", below, has the limits.

### Learning from attempts

These are proved:

- An hour of the week has a speed just if an attempt ran in it whose progress and end were seen. A broken attempt counts toward that just as a finished one does. No other hour is planned, or given a speed on the timeline.
- An hour's speed is never above its fastest attempt's. A plan counts on four fifths of its average, and on less if it has been timed for under 20 minutes. Dates and times fall in the calendar's hour of the week.
- Each broken attempt is a drop in the hour of its last minute. A pause or a power cut isn't a drop.
- An attempt whose end nobody saw, or a break with no "MB it had reached", adds no time or speed to any hour, since its logged end may only be when it was found. It adds just its drop, if it broke. An attempt that was resumed from where nobody saw gives no speed either.

These are only tested:

- An attempt's megabytes are spread evenly over its minutes, and old attempts count as much as new ones.
- Each hour starts with half a drop in half an hour against it. Logging an unseen end or such a break never lowers an hour's chance of a drop.
- The week's squares show these figures, and show an untried hour as unknown.

### Files

These are proved:

- A file that resumes goes on from where its latest attempt got to, or from where that began if nobody saw. If it reached the whole size without finishing, it's fetched afresh. A file that can't resume is always planned in full.
- Each wanted file is in just one place. It's running or listed to be started, or it's on the stick list, or it's left for later. A running file may be on the stick list too. A file is only left for later if its lesson is over 14 days off.

These are only tested:

- A far lesson takes no time from a nearer one. Its file is left for later if it doesn't fit in the next 14 days, but could be planned in a fortnight with no cuts, absences or other files. If it couldn't, it goes on the stick list now. Nothing checks that there's really time left before that lesson.
- If the whole size is changed in the form of an attempt, new or corrected, saving gives its file that size too, and the form says so first. A save that leaves the field as it came changes no file. Deleting the attempt doesn't bring the old size back.
- If one save of a lesson changes both a file's name and its size, from what the form came with, that's just like removing the file and adding another. The old one's attempts stay as evidence. If only one changes, it's the same file.

### Sittings

These are proved:

- No two sittings share a minute. Every planned minute is in the weekly power hours, which may cross midnight, and in no cut.
- Every sitting is for a wanted file, doesn't start in the past, and ends by the start of that file's lesson. The list of starting times has all of them and no others, each once and in order.
- A planned file has room for a retry, so it still arrives after one drop in any minute of its sittings. A drop costs ten minutes from the last mark, and then the wait for a mark at which a sitting could start. The planner checks for that room on every call, and the check is proved never to pass a file without it.
- A planned file's percentage is never lower than the chance that was asked for, which is also checked on every call. A file that lacks that chance or that room is never offered a sitting unless it's running or on the stick list.
- Nobody is told to pause a file that can't resume. If a sitting is too short for all of such a file, it's marked as that.

These are only tested:

- A file gets up to five sittings of up to eight hours, in the next 14 days. The plan looks for the least time on the connection, and leans toward fewer sittings and earlier ones. Two sittings of one file are half an hour apart, unless a cut or another file comes between them.
- A row's time of arrival is right, and any further retries that it counts are there. The percentage is right for a file that starts over, and never too high for one that resumes.

### The stick list and last tries

It's proved that a last try is only for a file that has a broken or paused attempt, and is listed as one. It keeps every rule of a sitting but the room for a retry and the chance that was asked for. Its percentage is at least 50, which is checked on every call.

These are only tested:

- Each file on the stick list has the right reason. Our hours are blamed if it can't be planned with the connection to itself, but could if somebody were always there. If it couldn't either way, it gets the reason that it has in the real hours.
- A file gets a last try when it can. That takes the least time found that has the chance that was asked for, or else the likeliest times found.
- A last try chooses after the files for earlier lessons, which keep what they had. Files for later lessons are planned again if it needs their time. Any file that those had crowded out, itself or an earlier one, is then planned in full first if it fits.
- The summary counts such a file on the stick list, and never says that there's nothing to download while a last try is listed.

### Our hours

These are proved:

- Somebody is there in our weekly hours, or always if none are given, except during an absence.
- Every sitting starts at a mark with somebody there for all of the next five minutes. It may run on alone.
- A sitting is to be left running, and not paused or stopped, just if nobody is there for some of its last five minutes. The time given for coming back is the first, from its end on, when somebody is there, with or without power. The stopwatch only has a time to pause if somebody is there for the last five minutes that it holds.

These are only tested:

- A sitting starts as soon as somebody is there, on a quarter hour or not. The stopwatch can be started whoever is there.
- The timeline shows when nobody is there, on paper too, and a row gives its first minute alone. If the file should arrive in that sitting by then, the row gives the arrival first, and says that the rest only applies if it's still going.
- A row says when to leave a download running, and the stopwatch does the same for its held time while its file is wanted. Once somebody is due back, the stopwatch says when that was. The plan counts on nothing that's fetched after a sitting's end.

### The held time

Three buttons start the stopwatch. The held time never moves afterward. Once the stopwatch's attempt is saved or discarded, nothing is held or kept, and the plan is worked out afresh.

These are proved:

- **Time it** holds the line for as long as the sitting was planned to last, or until the power goes. It only asks for a pause if the file resumes, and the sitting as planned couldn't carry it all.
- **Try it anyway** holds the line until the first mark by which what's left would be here, at the speeds that the plan counts on. An hour with no known speed counts for nothing. If the power would go first, it holds the line until then, and so holds none outside the power hours. It never holds it for over three days, which is the longest attempt. It keeps no sitting, and asks for no pause.
- While the stopwatch runs, no sitting is in the held time, or starts this minute. With no time held, or none left, none starts within 15 minutes. That's a margin and not a forecast, so the sittings keep moving later, and a file whose lesson is close can end up on the stick list.

These are only tested:

- **Time a download** holds no time. **Try it anyway** is offered for each file on the stick list that has no sitting, though not on paper or while the stopwatch runs.
- Other files are planned around the held time, even if that puts one on the stick list, and the next sitting starts as soon as it may.
- Until it runs out, the held time is drawn in gold wherever it has power. Unlike a sitting, it can be in an untried hour, or run past a lesson that was moved.
- The stopwatch says when to pause, and goes on saying so until it stops, or the file is no longer wanted or no longer resumes.

### Kept sittings

These are proved:

- **Time it** keeps all of the file's other sittings, and nothing else. It keeps the first too if the held time, even an empty one, ends by that sitting's start.
- No other file has a minute of them before the lesson, until the file is deleted or arrives. That's so even if the file is on the stick list, or they aren't listed, since it's likely to want them back.
- Each is listed from its first mark at which a sitting could still start, which allows for our hours and the 15 minutes, and it keeps its end. It isn't listed if that part has lost its power or its known speed, or would end after the lesson starts.

It's only tested that other files take them once they're freed, and that a row says when it has become too short.

### Whether a running file will arrive

A running file counts on its held time and kept sittings, wherever they have power and come before the lesson, at the speeds that the plan counts on. Past minutes count too, until a break or a pause of that file is logged. After that, no minute before that attempt's end counts.

These are proved:

- A running file that was on the stick list when it was started stays there while it's wanted.
- After **Try it anyway**, the held time's end is the time of arrival just if what's left would be here by then, in unlogged minutes and with no loss of power. So a cut, slower speeds, a larger size or a logged attempt can take it back.
- After **Time it**, the minutes that are counted for the warning include no logged one.
- A running file is only said to be unable to finish if the speed is known for each held minute that counts.

These are only tested:

- After **Time it**, the stopwatch warns, and the file is on the stick list, for as long as its time couldn't finish it even if nothing broke. A file that can't resume needs one unbroken stretch. A kept sitting counts from its first mark with somebody there and some power, and the minutes after a cut count whoever is there. The file's rows give their times of arrival from the held time and from themselves.
- After **Try it anyway**, the stopwatch gives the time of arrival, with its date if that isn't today, or says that there's no telling. It gives none for a deleted file. While the file is wanted, it warns just if there's no such time, or that's after the lesson starts.
- If some of a flagged file's minutes that count have no known speed, the stopwatch and the stick list say so, and still advise a stick. Otherwise they say that its time can't finish it.

### Who saw it end

The power *goes* when a minute without it follows one with it, so it doesn't go for a download that's timed wholly outside the power hours.

These are proved:

- The stopwatch's form asks whether anybody saw the end just if the power went, or nobody was there for some minute. It can't be saved without an answer.
- After no, the length on offer ends by when the power first went, and by the end of any held time, though it's at least a minute. After yes, no length is offered just if the power went.

These are only tested:

- After yes, the length is all the time that the stopwatch ran. If the power went, the form says when instead, and needs a length to be typed.
- An offered length follows a start that's corrected. A typed length is always taken, since the power may have stayed on, and no answer replaces it.
- Answering no marks the attempt as one whose end nobody saw, and any other attempt can be marked by hand. It counts for its file as usual, and the diary shows the mark and no speed.

### The forms

These are only tested:

- What's typed stays, readable or not, as time passes and when a button that isn't meant to change it is pressed. The forms under **Hours** also keep their entries through a look at another screen, all but a half-typed date or time.
- A form saves what it shows, and refuses while a field that it shows can't be read. "MB it had reached" is hidden while the outcome is Finished, and then keeps its text but doesn't count.
- An attempt may end up to five minutes from now, and no later.
- Choosing a file fills in its size and what was already there. If it resumes and its last attempt left its progress unknown, the form ticks "It was resumed, and nobody saw from where". Typing what was already there unticks that.

### Keeping the diary

These are proved:

- Putting an entry in the diary, or deleting one, touches no other. A copy that opens is the very diary that was saved.
- The computer's clock is doubted just when it's over an hour before the start of the latest attempt.

These are only tested:

- A doubted clock gets an alert with that attempt's date on every screen, printed too. Nothing is refused.
- The diary outlasts a reload, and two tabs share it, though if both correct one entry the later save wins. Saving a lesson's form and ticking off a stick lose nothing else.
- With the storage full, the page says that an attempt or a deletion couldn't be saved, and doesn't confirm it.
- A sound diary opens, from a copy or from storage, and one from before our hours has somebody always there. One that repeats an entry, or holds the line for over three days, doesn't open.

## What it assumes

- Drops are taken to come independently. A long outage isn't allowed for, and the percentages are estimates.
- For a file that resumes, every drop is taken to come at a bad moment, so its chance and its count of retries can be far too low on a shaky line. It can then be on the stick list, or have no last try, though its real chance is good enough. In 3,000 made-up schools with sittings that ran alone, that sent about 1 in 10 such files to the stick list, against 1 in 40 with somebody always there.
- Times are those of the computer's wall clock, with no allowance for daylight saving, which Bolivia doesn't have.

## Where the proofs stop

- **At the page.** The proofs are about the rules in site/src/rules/. Reading what's typed in a form, what the buttons pass to the rules, the saving, the computer's clock, and all that the page says and draws are only tested.
- **At an attempt's figures.** The speeds are proved from what's logged. A length that's too long gives a speed to every hour that it covers, even one with no power. What the form fills in for a resumed file is only tested, against a line whose speed is known.
- **At the search.** Each sitting that the search proposes is checked, on every call, by a proved timetable, and the planner panics if one is refused. The proofs say nothing of a call that panics, and a planner that put every file on a stick would pass them. That it finds sittings when there are some is only tested. It's greedy, so it can flag a file that a perfect planner would fit.
- **At the chances.** They're tested on generated diaries, against a plain model that plays out every pattern of drops, and shares no code with the planner.
- **At a running file.** Its sittings are kept whatever its chance and its room for a retry have become.
- **At the files' ids.** The rules about the list, the one place, the retry, the flags and when to pause suppose that no two files share an id. The page gives out random ones, and it's proved that neither a copy nor the browser's storage is read if it has a repeat.
- **At a stopwatch that was edited by hand.** If its saved sittings overlap, one may not be listed. One that starts off the five-minute marks is taken from the next, and if it ends off them and is too short, it may not be marked. Any that are before its start don't count toward finishing the file.

## Known wrong answers

Files and lessons:

- **A replaced file** keeps the old one's "Downloaded", stick and progress if it has the same name or size, or is typed in over two saves. Remove the row and add one instead.
- **A file whose name and size are both corrected at once** loses those. Correct them in two saves.
- **A lesson's form that's open in another tab** shows and saves the size that it came with, which undoes one that was corrected meanwhile in an attempt's form.
- **One file for two lessons** is fetched twice, and finishing one leaves the other planned.
- **"Never arrived"** stays on a file whose attempt is only logged after its lesson has begun, since the form no longer lists that file.

The plan:

- **"There's still time"** can be false for a lesson that's over 14 days off, since cuts aren't looked at. Before a long holiday, its file is only flagged once the school is shut.
- **The stick list can swap a file** after a download succeeds, or rarely just as **Time it** is pressed, and the page doesn't say so. Whoever has left for town may bring the wrong one.
- **"Too big" or "no sitting long enough"** goes by five sittings of eight hours, in hours of known speed. It can be said of a file that a longer run or an untried hour would fetch.
- **A last try** can push a safe file of the same lesson onto the stick list.
- **No row says to stop a download that was left running** before the next is started, so somebody may run both.
- **A wrong clock** gives a wrong plan with no alert, unless it's over an hour behind the latest attempt.

The stopwatch:

- **Try it anyway, pressed outside the power hours,** even by a minute, holds no time. It says that its time can't finish the file, and another may be planned on top of it 15 minutes later.
- **A size that's corrected downward** after **Try it anyway** doesn't bring the time of arrival forward, so the warning can stay on a file that would be in time.
- **An attempt that's logged as ending a few minutes from now** takes those minutes from a stopwatch that's started at once, which may then warn needlessly.
- **"Pause it, and resume at its next sitting"** is still said after a cut or a moved lesson has taken that sitting away.
- **After a break is logged with the stopwatch running,** its form still offers all the time since the press. Unless the start and the length are corrected, those hours look slower than they were.
- **A stopwatch that's started with no power,** and stopped before the power next goes, offers all of its time, unless nobody saw it end. That gives those hours a speed.

The printed diary has no column headings. And the page doesn't open offline or from a file, so it needs a server at the school.

## The code

site/src/rules/ has the rules, with no vars or views.

- A plan is made by forecast, odds, search, sharing, timetable and planner, in that order, and agenda turns it into rows.
- running has which of a running download's minutes count, readout has what the stopwatch says, and anyway has the time that Try it anyway holds.
- room says what room for a retry means, and proofs/ has the lemmas. model.tests has the plain model. Neither room nor the model may be merged with the code that it checks.

site/src/school.stet has the state, and screens/ and forms/ have most of the views. Tests lie beside what they test, except that subjects/ has the page tests that cross several screens. Their shared helpers are in rules/samples.tests and visits.tests.

It uses Stet's look, data table, tabs, dialogs, toasts, tooltips, icons and file button. It leaves three parts that might have fitted. The combobox is more than a short list of files needs. The range slider can't give power hours that cross midnight. The data table isn't used for the week's squares, which are a picture with nothing to sort or filter.
