# School Download Diary

A page for a school whose connection is weak. Teachers log each download, finished or broken. The page learns the speed and the chance of a drop for every hour of the week, says when to start each lesson's files, and flags those that are better brought on a memory stick. It has no server, and the diary stays in the browser.

It's written in Stet, whose pages are experimental. It has only been tried in Chromium, and on made-up data.

## Using it

A first visit shows a made-up school, which is never saved. Press **Start our own diary**, and then:

1. Under **Hours**, give the hours with electricity, and any cuts that have been announced. Below them, give the hours when somebody is at the computer, and any absences.
2. **Log an attempt** after each download, or press **Time a download** as it starts. **Diary** lists the attempts, and **Connection** shows what they've taught.
3. Under **Lessons**, add each lesson's files, and tick those that can resume.
4. Follow the **Plan**. It's worked out afresh as time passes, so press **Time it** when you start a file, and nothing else is planned in the time that it holds. To have a go at a file on the stick list, press **Try it anyway**.

The page downloads nothing itself. **Save a copy**, at its foot, writes the diary to a file.

    stet run --watch    # serves it at http://127.0.0.1:8080
    stet test           # checks the code and runs its tests
    stet prove          # proves its claims
    stet release        # writes the site to site/dist

## The forms

- **What's typed stays,** readable or not, when a button that isn't meant to change it is pressed. Choosing a file is meant to fill in its size and what was already there. The forms under **Hours** keep their entries through a look at another screen, all but a date or a time that's half typed.
- **A form saves what it shows, or refuses.** It isn't saved while a field that it shows can't be read. "MB it had reached" is hidden while the outcome is Finished, and then keeps its text but doesn't count.
- **A corrected size.** If the whole size is changed in the form of an attempt at a lesson's file, new or corrected, saving gives the file that size too, and the form says so beforehand. A save that leaves that field as it came changes no file. Deleting the attempt doesn't bring the old size back.
- **A replaced file.** If one save of a lesson changes both a file's name and its size, from what its form came with, that's as if the file had been removed and another added. The old one's attempts stay in the diary as evidence. If only one changes, it's the same file. The page can't know what was meant, so the rule has a limit each way. Another file that has the same name or the same size, or that's typed in over two saves, takes on the old one's "Downloaded", stick and progress: remove the row and add one instead. And a file whose name and size are both corrected at once loses those: correct them in two saves.

## When somebody is there

Somebody is there in the weekly hours, except during an absence. With no weekly hours, somebody is always there but for absences. The timeline marks the times when nobody is, on paper too.

- **Starting.** A sitting starts only at a five-minute mark with somebody there for all of the next five minutes. It may run on alone, and its row gives the first minute when nobody is there. **Time it**, **Try it anyway** and **Time a download** work at any time.
- **Drops.** A drop costs ten minutes from the last five-minute mark. The download then stands still until a mark at which a sitting could start, and goes again if its sitting hasn't ended. A file that resumes keeps what it had. Room for a retry, the count of retries and the chance all allow for that wait.
- **Ending.** Unless somebody is there for all of a sitting's last five minutes, nobody is told to pause or stop it. Its row says to leave it running, and gives the first minute from its end on when somebody is there, with or without power. The stopwatch does the same for the time that it holds, while its file is wanted, and once that minute has come, says when somebody was due back. The plan counts on nothing that's fetched after a sitting's end, and whoever starts the next sitting has to stop a download that's still going.
- **Arriving first.** If a file should arrive in a sitting by the first minute when nobody is there, its row gives the arrival first, and says that the rest applies only if it's still going. A second chance's row has no arrival to give, and already says that it may not be needed.
- **Sticks.** A file that can't be planned with the connection to itself, but could if somebody were always there, has that as its reason. One that couldn't be planned either way gets the reason that it has in the real hours. A far file's fortnight has the weekly hours and no absences.

## An end that nobody saw

Any attempt can be marked as one whose end nobody saw, and the diary shows that, with no speed. It counts for its file as usual. It adds no time or speed to any hour, and if it broke it's a drop in the hour of its last minute.

If the power went while the stopwatch ran, or nobody was there for some minute of it, its form asks whether anybody saw it end, and won't save without an answer. The power *goes* when a minute without it follows one with it, so a download that's timed wholly outside the power hours isn't asked about for that. After no, the attempt is marked, and the length offered ends no later than when the power first went, or than the held time if any was held, though it's at least a minute, and it follows a start that's corrected. After yes, it's all the time that the stopwatch ran, unless the power went. Then the length is emptied, and the form says when the power first went, and won't save without one. Whatever is typed is taken, since the power may have stayed on, and no answer replaces it.

## Last tries

A file that goes to the stick list, and has a broken or paused attempt, still gets sittings if they give it at least a 50% chance. They're marked as last tries, and keep every rule of a sitting but room for a retry and the chance that was asked for. The file stays on the stick list, and the summary counts it there. While a last try is listed, the summary never says that there's nothing to download.

A last try takes the least time found that has the chance that was asked for, or else the likeliest times found. It chooses after the files for earlier lessons, which keep what they had, and before those for later ones, which are planned again if it needs their time. Any file that those had crowded out, itself or an earlier one, is then planned in full first if it fits.

## While the stopwatch runs

**Time it** holds the line for as long as the sitting was planned to last, or until the power goes. **Time a download** holds no time, and **Try it anyway** has its own section below. While held time remains, the next sitting may start as that ends.

Until it runs out, the held time is drawn in gold on the timeline, wherever it has power. It shows what the line is really doing, so unlike a planned sitting it can be in an untried hour, or run past a lesson that was moved. If the sitting was to end in a pause, and somebody is there for it, the stopwatch says when, and goes on saying so until the attempt is saved or discarded, or the file is no longer wanted or is changed to one that can't resume.

With no time held, or once it has run out, no sitting starts sooner than 15 minutes from now. That's a margin and not a forecast: the page can't know when the download will end, and it may well take longer. So the sittings keep moving later until the attempt is saved or discarded, and a file whose lesson is close can end up on the stick list.

The file's later sittings, second chances included, stay its own until the attempt is saved or discarded, and then the plan is worked out afresh. They're freed if the file is deleted or arrives. If **Time it** was pressed so early that the held time, even an empty one, ends by the first sitting's planned start, that sitting is kept too, as one of the later ones. Otherwise it's the one that's being timed, and its planned time isn't kept.

- A file that was on the stick list when **Time it** was pressed stays there. Any running file is on it, with a warning on the stopwatch, while its held time and kept sittings couldn't finish it even if nothing broke. They're counted at the speeds that the plan counts on, past minutes included until they're logged, wherever they have power and come before the lesson, and a file that can't resume needs one unbroken stretch of them. The minutes after a cut count whether or not anybody is there to restart it. It keeps its sittings either way.
- If some of a flagged file's held or kept minutes that count have power and no known speed before the lesson, the stopwatch and the stick list say that the speed is unknown, so it can't be counted on. They still advise a stick, and don't say that it can't finish.
- Once a broken or paused attempt at the running file is logged, its held and kept minutes up to that attempt's end no longer count toward what's left. That goes for the warning, the stick list and every time of arrival, after **Time it** or **Try it anyway**. The held time doesn't move.
- A later sitting is shown from its first mark at which a sitting could start, with the same end, or not at all if it has none. Only that part counts toward finishing the file, and all of it still goes to no other file. A mark whose five minutes have no power at all doesn't begin the count.
- A later sitting isn't shown if any of that part loses its power or its known speed, or would end after the lesson starts. Whatever part of it comes before the lesson still goes to no other file, since this one is likely to want it back.
- If the stopwatch runs on toward a later sitting, the 15 minutes apply to that too, and it's shown with a later start and the same end. If that's too short for a file that can't resume, its row says so, and never says to pause.

## Trying a file anyway

While the stopwatch isn't running, each file on the stick list that has no sitting listed has a **Try it anyway** button, which isn't printed. It starts the stopwatch for that file, and other files are planned around the time that it holds, even if that puts one on the stick list. The form, saving, **Discard** and "leave it running" are as they are after **Time it**. Nobody is told to pause it.

- **The time.** The stopwatch says when the file should be here if nothing breaks, and the line is held until then. That's for what's left to fetch, from the minute of the press, at the speeds that the plan counts on, rounded up to a five-minute mark. An hour with no known speed counts for nothing. A time that isn't today has its date.
- **No time.** If the power would go first, the line is held until it does, and the stopwatch says that it can't tell when the file will be here. It's the same after three days of unbroken power, since no attempt can be logged as longer. It doesn't count on the next day's power, even for a file that resumes, since somebody would have to start it again. Pressed outside the power hours, it holds no time.
- **Later changes.** The held time never moves. The stopwatch takes back its time of arrival for as long as a new cut, slower speeds, a larger size or a logged attempt mean that the file wouldn't be here by then, and gives none for a file that was deleted.
- **The stick list.** The file stays on it while it's wanted and the stopwatch runs. While it's wanted, the stopwatch gives its usual warning if it has no time of arrival, or if that time, as rounded, is after the lesson starts.

## Its rules

A file is *wanted* if its lesson hasn't begun, it isn't on a stick, and no attempt at it has finished. It keeps its attempts unless one save changes both its name and its size. A *sitting* is one planned stretch of a file's download.

| Rule | Proved | Only tested |
|-|-|-|
| Planned downloads never overlap | No two sittings share a minute, and none is in the time held for a running download | |
| They never run without power | Every planned minute is in one of the weekly periods, which may cross midnight, and in no cut | |
| No sitting starts when nobody is there | Every listed sitting, last tries and kept ones too, starts at a five-minute mark, and the next five minutes are in our weekly hours, if there are any, and in no absence | That the search finds the starts that are off the quarter hours. That a row says from when it's alone, after its arrival if that comes first, and the timeline when nobody is there |
| Nobody who's away is told to pause | A sitting is to be left running if nobody is there for some of its last five minutes, and only then. The time given for coming back is the first, from its end on, when somebody is there. The stopwatch only has a time to pause if somebody is there for the last five minutes that it holds | What the rows and the stopwatch then say |
| They fit between now and the lesson | Every sitting is for a wanted file, doesn't start in the past, and ends by the start of that file's lesson | |
| The list of starting times is the plan's | It has all of the plan's sittings and no others, each once and in order | |
| No file is forgotten | Each wanted file is in just one place: running or listed to be started, on the stick list with or without a last try, or left for later. A running file may be on the stick list too. It's only left for later if its lesson is over 14 days off | The reasons given for a stick. That a far lesson takes no time from a nearer one. That its file is only left for later if it could be planned in a fortnight with no cuts, absences or other files, and otherwise goes on the stick list now. Nothing checks that there's really time left before that lesson |
| Untried hours are unknown, and never assumed to be fast | An hour has a speed only if an attempt is logged as running in it, with its progress and its end seen, and every such hour has one. No other hour is planned, or given a speed on the timeline. That speed is never above its fastest attempt's, and a plan counts on four fifths of it at most. A date and time fall in the calendar's hour of the week | The week's squares |
| Broken attempts are evidence | Each broken attempt is a drop in the hour of its last minute. If its progress and its end were seen, it counts toward its hours' time and speed just as a finished one does | How an attempt's minutes are shared among its hours. Turning drops into a chance |
| A break that nobody watched makes no hour look safer | Logging one adds no time to any hour, and takes no drop away. An hour with no other evidence stays unknown, unless it has that drop | That no hour's percentage falls |
| An attempt whose end nobody saw makes no hour look faster or safer | Logging one leaves every hour's time and speed as they were. It adds a drop to the hour of its last minute if it broke, and to no other | That no hour's percentage falls, and that the diary shows the mark |
| The stopwatch asks who saw it end | There's a question if the power went, or nobody was there for a minute, and only then. A form with an unanswered question can't be saved. The latest end that the question allows for is no later than when the power went, or than the end of any held time. No offers a length that stops by then, or else one minute, and yes offers none just if the power went | That the form is given the question, shows what's offered, keeps a typed length, and says when the power went. That answering no marks the attempt |
| A form saves what it shows, or refuses | | That in every form each number, date and time outlasts the buttons, and stops the save while it can't be read |
| A corrected size reaches the plan | | That a file takes a size that was typed in its attempt's form, and no other, and that the form says so first |
| A replaced file starts afresh | | That a new name and size together are just like removing the file and adding another, and that either alone isn't |
| Files that resume differ from those that start over | A file that resumes goes on from where its latest attempt got to, or from where that began if nobody saw. One that can't resume is planned in full, and nobody is told to pause it. If a sitting is too short for all of it, that's marked | The odds of each kind |
| A planned file has room for a retry | At the speeds that the plan counts on, it still arrives after one drop, in whichever minute of its sittings, and the wait for somebody to restart it. The planner checks for that room on every call, and the check is proved never to pass a file without it. A file that fails gets a last try at most | That there's room for more than one, where the page says so, and the time by which it should be here |
| It has the chance that was asked for | Except for a last try, the percentage is never lower than was asked for. That's checked on every call, and a file that falls short gets a last try at most | That the percentage is right, or low for a file that resumes |
| No risk goes unflagged | A file that isn't running, and lacks room for a retry or the chance that was asked for, is never offered a sitting without being on the stick list | |
| A break doesn't take away the retry | A last try is only for a file that has been tried, and is listed as one. Its percentage is at least 50, which is checked on every call | That a file gets one when it can, and in its turn |
| Time it holds the right time | It holds the line for the sitting's length, or until the power goes. It keeps all of the file's other sittings, and the first too if the held time ends by its start, and nothing else. It never says to pause unless the file resumes, and the sitting as planned couldn't carry it all | That the stopwatch does say to pause then, if somebody is there, and goes on saying so |
| Try it anyway holds the right time | It holds the line until the first five-minute mark by which what's left would be here, at the speeds that the plan counts on and with no loss of power. Failing that, it holds it until the power goes, and never for over three days. It keeps no sitting, and asks for no pause. The held time's end counts as a time of arrival if what's left would be here by then, in the held time that hasn't been logged, and only then | Which files have the button, and what the stopwatch says. That it warns when there's no time of arrival, or that's after the lesson starts, and not otherwise |
| Nothing is to be started now on top of a running download | While the stopwatch runs, no sitting starts this minute. With no time held, or none left, none starts within 15 minutes, though the download may well last longer | That the next sitting does start as soon as it may |
| A running file keeps its later sittings | Until it's deleted or arrives, no other file has a minute of them before the lesson, and what's left of each, from its first mark with somebody there, stays listed if it keeps the rules above. After that, they aren't kept | That other files then take them |
| A running file is flagged | One that was on the stick list when Time it was pressed stays there, and so does one that's being tried anyway, for as long as it's wanted | That any other running file is flagged, with a warning, for as long as its time couldn't finish it |
| No megabyte counts twice | If a file that's tried anyway has a time of arrival, all that's left of it would come after the end of its last break or pause. After Time it, the minutes that are counted for the warning include none from before that end | Adding those minutes up, and the times of arrival in a running file's rows, both against the model |
| An unknown hour isn't called too slow | A running file only gets the reason that it can't finish if the speed is known for each held minute that counts, has power and comes before the lesson | The same for its kept sittings. That it does get that reason otherwise, and what the stopwatch and the stick list say |
| A clock that's behind the diary is noticed | It's doubted when it's over an hour before the start of the diary's latest attempt. No other wrong clock is, such as one that's ahead | That every screen, printed too, then has an alert with that attempt's date. Nothing is refused |
| The diary loses nothing | Putting an entry in the diary, or deleting one, touches no other. A copy that opens is the very diary that was saved | Saving a lesson's form, and ticking off a stick. That an old diary opens with somebody always there. That it's still there after a reload, and with two tabs open, though if both correct one entry the later save wins. That with the storage full, the page says that an attempt or a deletion couldn't be saved, and doesn't confirm it. That an open form keeps what's typed as time passes. That a sound diary opens, from a copy or from storage, and one that repeats an entry or holds the line for over three days doesn't |

### Where the proofs stop

- **At the page.** They're about the rules in site/src/rules/. Reading what's typed in a form, what the buttons pass to the rules, the saving, the computer's clock, and all that the page says and draws are only tested.
- **At an attempt's figures.** The speeds are proved from what's logged. A length that's too long gives a speed to every hour that it covers, even one with no power. What the form fills in for a resumed file is only tested, against a line whose speed is known.
- **At the search.** Each sitting that it proposes is checked, on every call, by a proved timetable, and the planner panics if one is refused. The proofs say nothing of a call that panics, and a planner that put every file on a stick would pass them. That it finds sittings when there are some is only tested. It's greedy, so it can flag a file that a perfect planner would fit.
- **At the chances.** They're tested on generated diaries, against a plain model that plays out every pattern of drops, and shares no code with the planner.
- **At a running file.** Its sittings are kept whatever its chance and its room for a retry have become. After **Time it**, the warning and the times of arrival in its rows are only tested.
- **At the files' ids.** The rules about the list, the one place, the retry, the flags and when to pause suppose that no two files share an id. The page gives out random ones, and it's proved that neither a copy nor the browser's storage is read if it has a repeat.
- **At a stopwatch that was edited by hand.** If its saved sittings overlap, one may not be listed. One that starts off the five-minute marks is taken from the next, and if it ends off them and is too short, it may not be marked. Any that are before its start don't count toward finishing the file.

## Known wrong answers

Files and lessons:

- **A replaced file** can still count as downloaded, or a corrected one lose its progress, within the limit that's given under The forms.
- **A lesson's form that's open in another tab** shows and saves the size that it came with, which undoes one that was corrected meanwhile in an attempt's form.
- **One file for two lessons** is fetched twice, and finishing one leaves the other planned.
- **"Never arrived"** stays on a file whose attempt is only logged after its lesson has begun, since the form no longer lists that file.

The plan:

- **"There's still time"** can be false for a lesson that's over 14 days off, since cuts aren't looked at. Before a long holiday, its file is only flagged once the school is shut.
- **The stick list can swap a file** after a download succeeds, or rarely just as **Time it** is pressed, and the page doesn't say so. Whoever has left for town may bring the wrong one.
- **"Too big" or "no sitting long enough"** goes by five sittings of eight hours, in hours of known speed. It can be said of a file that a longer run or an untried hour would fetch.
- **A last try** can push a safe file of the same lesson onto the stick list.
- **No row says to stop a download that was left running** before the next is started, so somebody may run both.
- **A wrong clock** gives a wrong plan with no alert, unless it's over an hour behind the latest attempt.

The stopwatch:

- **Try it anyway, pressed outside the power hours,** even by a minute, holds no time. It says that its time can't finish the file, and another may be planned on top of it 15 minutes later.
- **A size that's corrected downward** after **Try it anyway** doesn't bring the time of arrival forward, so the warning can stay on a file that would be in time.
- **An attempt that's logged as ending a few minutes from now** takes those minutes from a stopwatch that's started at once, which may then warn needlessly.
- **"Pause it, and resume at its next sitting"** is still said after a cut or a moved lesson has taken that sitting away.
- **After a break is logged with the stopwatch running,** its form still offers all the time since the press. Unless the start and the length are corrected, those hours look slower than they were.
- **A stopwatch that's started with no power,** and stopped before the power next goes, offers all of its time, unless nobody saw it end. That gives those hours a speed.

The printed diary has no column headings. And the page doesn't open offline or from a file, so it needs a server at the school.

## What it assumes

- An attempt's megabytes are spread evenly over its minutes. A break with no "MB it had reached" is a drop in the hour of its last minute, and gives no speed and no time, since its logged end may only be when it was found. A pause or a power cut isn't a drop. Old attempts count as much as new ones.
- An attempt that was resumed from where nobody saw gives no speed either. The form ticks that box if the file can resume and its last attempt left its progress unknown. Typing what was already there unticks it.
- A file that resumes goes on from where its latest attempt got to, or from where that began if nobody saw. If it reached the whole size without finishing, the file is fetched afresh.
- A plan counts on four fifths of an hour's average speed, and on less if it has been timed for under 20 minutes. Each hour starts with half a drop in half an hour against it.
- Drops come independently, and each costs ten minutes from the last five-minute mark, and then the wait for somebody to restart the download. A long outage isn't allowed for, and the percentages are estimates.
- The chance of a file that resumes is never too high, but it can be far too low on a shaky line, since every drop is taken to come at a bad moment. So such a file can be on the stick list, or have no last try, though its real chance is good enough. Its count of retries can be low too. It's lowest when sittings run alone: in 3,000 made-up schools, about 1 in 10 resuming files that had good enough odds went to the stick list, against 1 in 40 with somebody always there.
- A file gets up to five sittings of up to eight hours, in the next 14 days. The plan looks for the least time on the connection, and leans toward fewer sittings and earlier ones. Two sittings of one file are half an hour apart, unless a cut or another file comes between them.
- Times are those of the computer's wall clock, with no allowance for daylight saving, which Bolivia doesn't have.

## The code

site/src/rules/ has the rules, with no vars or views: start at forecast, odds, search, sharing, timetable and planner. presence has our hours, anyway has the time for a file that's tried anyway, room says what room for a retry means, model.tests has the plain model, and proofs/ has the lemmas. site/src/school.stet has the state, and screens/ and forms/ have most of the views.

It uses Stet's look, data table, tabs, dialogs, toasts, tooltips, icons and file button. It leaves three parts that might have fitted. The combobox is more than a short list of files needs. The range slider can't give power hours that cross midnight. The data table isn't used for the week's squares, which are a picture with nothing to sort or filter.
