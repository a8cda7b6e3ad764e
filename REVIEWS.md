# Reviews

## January 9, 2027, at 1a4ee6a

Two bugs were found, both while the stopwatch runs after **Time it**.

The cases use the ticket's school. It has power from Monday to Friday, 08:00–12:00, and accepts 90%. On each of the last ten Tuesdays and ten Wednesdays, a 600 MB download ran from 08:00 to 10:00 and finished, so a plan counts on 4 MB a minute in those hours. It is Tuesday, March 2, 2027, at 08:00, unless a case says otherwise.

### Bugs

**1. Logging a break while the stopwatch runs takes a file that can't finish off the stick list.**

- **Input.** Course (600 MB, can resume) is for Thursday 09:00. Press Time it, and add a cut on Wednesday, 08:00–12:00. The stopwatch warns, and Course is on the stick list, as it should be. At 09:00 the download breaks and is resumed. Leave the stopwatch running, and press **Log an attempt**: Course, from 08:00 for one hour, broke at 240 MB.
- **Right answer.** The warning stays, and so does Course. It has 360 MB to go, and its last hour carries 240. Counted from 08:00, its time carries at most 480 of 600. README.md says that a running file is on the list while its time couldn't finish it.
- **What it did.** The warning went, and the page said "1 file to download, and nothing to bring on a memory stick" and "Nothing needs a trip to town." That was still so at 09:55, after a reload. Discard put Course back, as too big. Without the cut, the same entry turns Wednesday's sitting, which is needed, into "A second chance, only needed if it hasn't arrived."

**2. After Time it is pressed between five-minute marks, a later sitting's row can promise the file too soon.**

- **Input.** It is 09:59. Course (400 MB, can resume) is for Thursday 09:00, and is planned tomorrow 08:00–09:50. Press Time it, which holds the line until 11:49. Then add an absence tomorrow, 08:00–08:15.
- **Right answer.** Only one held minute has a known speed, so the held time counts for 4 MB. After the press, tomorrow's row should say 09:40. After the absence, 08:15–09:50 carries 380 MB, which makes 384 of 400, so the row should give no time of arrival.
- **What it did.** After the press, the row said "Should be here by 09:35". After the absence it said "Should be here by 09:50 if nothing breaks", while the stopwatch above it said "Its time can't finish it, even if nothing breaks."
- In 10 of 1,200 made-up schools, a row gave an arrival that was five or ten minutes early, or called a sitting a second chance though the held time couldn't finish the file.

### For the owner to decide

Each of these was seen, and follows README.md or a ticket, but could hurt a teacher.

1. **A replaced file counts as downloaded.** Download Song (60 MB). Then reuse its lesson: change the day to March 11, and the file's row to Film, 900 MB. Film is shown as "Downloaded", and the plan says that no lesson is waiting for a file. Its card has no button to take that back. Should a new name and size make it a new file?
2. **"There's still time" can be false before a holiday.** Song (60 MB) is for March 22 at 09:00, and a cut lasts from today until then. The page says "there's still time after that" and "Nothing needs a trip to town", though no minute before the lesson has power. It's only flagged once the lesson is 14 days off, when the school is already shut.
3. **"Yes, somebody saw" can give untried hours a speed.** Add power on weekdays, 14:00–18:00. Try Film (1,500 MB, can resume, for Thursday 09:00) anyway. The power goes at 12:00, with a teacher watching. On Wednesday at 08:00 she presses We paused it, answers yes, and gives 800 MB. The form offers 24 hours, and saves that without a word. Every hour of Tuesday afternoon and night then shows 33 MB/h, and the hours tried go from 4 to 10. Should the form question a length that runs through hours with no power?
4. **Try it anyway, pressed a minute before the power hours, holds nothing.** Press it at 07:59 on Film (300 MB, for 11:00). It says that its time can't finish Film, and at 08:04 Song (60 MB) is planned at 08:20, on top of it. Pressed at 08:00, it holds the line until 09:15. This is part of the question in README.md.
5. **A size that's corrected downward leaves the warning.** Try Film anyway with 3,000 MB typed for 30, and correct that. The line stays held until 12:00, and the stopwatch says that its time can't finish the 30 MB for 11:00.
6. **Five sittings of eight hours can rule out a file that has plenty of time.** With power day and night, a steady 1 MB a minute, and ten days to go, a 2 GB file that resumes is "too big", and a 450 MB one that doesn't has no sitting long enough.
7. **Most wrong clocks get no alert.** With the clock a year ahead, the plan just says that no lesson is waiting for a file. There's no alert five days behind either, if the latest attempt is older than that.

### What was tried

All of this was on the built page in Chromium, or in page tests, and found nothing else.

- 1,200 made-up schools in Bolivia's time zone, each read from the screen before a press of Time it or Try it anyway, after it, and some time later. A separate model checked overlaps, power, known hours, our hours, deadlines, room for a retry, lost files, times of arrival, the time that Try it anyway holds, and three of the reasons for a stick. It didn't check the percentages.
- Killing the browser just after a press and just after a save, full storage, double clicks, replacing the diary with a copy, and a phone's screen. With one lesson open in two tabs, the later save drops a file that the other added, which the owner has already accepted.
- Sizes typed in English and Spanish, such as 1,5 and 1.400. None was misread.
- 200 files and 1,100 attempts, with power day and night, were planned in about 4 s.

## January 9, 2027, a second look, at 3121616

Two small bugs were found, in a form and on paper. The first two questions for the owner could hurt a teacher more than either. The code hasn't changed since the review above, whose bugs are still open. The cases use the same school and the same day.

### Bugs

**1. Pressing Broke or Paused erases a length that couldn't be read, and the attempt is saved as shorter and faster than it was.**

- **Input.** It is Thursday, March 4, at 11:00. Press **Log an attempt**, and fill it in from the top: 600 MB, started at 08:00, `1h` for the hours and `30` for the minutes. Press **Broke**, give 450 MB reached, and save.
- **Right answer.** The form refuses `1h`, as it does if the outcome is left at Finished. Once that's corrected, the attempt ran for 90 minutes at 300 MB/h.
- **What it did.** The press emptied the hours, and the form saved 30 minutes and said "It's in the diary". Thursday 08:00, which had been unknown, showed 900 MB/h. The only sign was a notice at the foot of the window, which names no field: "This page has changed, and your text may not have been saved. You had typed: “1h”". The same happens to `1,5` or `1:30` for the hours, and to `1 GB` for what was already there.

**2. The printed diary has no column headings.**

- **Input.** Open **Diary**, and print it with the browser's own command.
- **Right answer.** The columns are headed File, Started, Size, Ran for, Speed and Outcome, as on the screen.
- **What it did.** With the print styles on, the row of headings is blank.

### For the owner to decide

Each of these was seen, and README.md allows it or says nothing.

1. **Following the plan can swap the file that's on the stick list.** Whoever has already left for town brings the wrong one. Should a file that's planned keep its place while its sittings are still good, or the page at least say that the list has changed?
   - Song (60 MB), Film (400 MB) and Map (100 MB) are for Thursday at 09:00, 10:00 and 11:00. Film is for the stick, and Map is "99% in time". Press Time it on Song, and It finished at 08:12. Now Map is for the stick, and Film is planned. In 3,000 such schools, 1,130 had a stick list, and in 108 of those the first success put a planned file on it. No empty list gained one.
   - Rarely, the press alone does it. Course (400 MB, can resume) is for Wednesday 11:00. Song (60 MB, can resume) and Film (200 MB) are for Thursday 09:00, and Atlas (200 MB) for Thursday 10:00. Course is for the stick. Press Time it on Atlas, as the plan says, and Film is for the stick instead.
2. **A size that's corrected in the stopwatch's form doesn't reach the plan, though the progress does.** Course (entered as 300 MB, can resume) is for Wednesday 08:00. Press Time it, and It broke at 08:50. It has turned out to be 900 MB, so give that as the whole size, with 250 MB reached. The diary says "Broke at 27%". The plan says "300 MB · can resume · 250 MB already here", "Should be here by 09:05", "99% in time" and "Nothing needs a trip to town", though 650 MB are left and its hours carry 280. Should the form offer to change the lesson's file?
3. **The page doesn't open while the line is down,** which is when a break is logged. A reload with the browser offline gives the browser's error page, and the built index.html says "This page doesn't run from a file. Put it on a web server." So it needs a server at the school, or a tab that outlasts the power. Should it work offline?
4. **No row says to stop a download that was left running.** Give our hours as 08:00–09:30 and 11:00–12:00, and add a 200 MB download from 11:00 to 12:00 on each of the last ten Tuesdays. Course (700 MB, can resume) is for Thursday 08:00, and Song (60 MB) for Thursday 09:00. Course's row for 08:00–10:00 says to leave it running, and the plan doesn't expect it to have finished. Song's row starts at 11:00, and doesn't mention Course. Only README.md says to stop it first, so somebody who follows a printed plan may run both.
5. **The stopwatch says to pause for a sitting that no longer exists.** Press Time it on Course (600 MB, can resume, for Thursday 09:00), and move its lesson to today at 11:30. It warns, but also says "Pause it at 10:00, and resume at its next sitting", above "There is nothing to start." Letting it run is the file's only chance.
6. **A last try can push out a safe file of the same lesson.** One lesson, on Wednesday at 08:00, has Film (300 MB) and Course (400 MB, can resume). Course is planned at 99%. Log a ten-minute break of Film yesterday. Film gets a last try, and both files are on the stick list. The rule only speaks of earlier and later lessons.
7. **One file for two lessons is fetched twice.** Film (200 MB) for two classes takes both mornings, and finishing one leaves the other planned.
8. **An attempt that's logged after its lesson has begun can't be given to its file.** The form no longer lists it, so a file that came in time stays marked "Never arrived".

### What was tried

All of this was on the built page in Chromium, in Bolivia's time zone, and found nothing else.

- The percentages and the counts of retries of 3,177 files in 1,500 made-up schools, against a separate model that plays out the drops and the waits. Each percentage was right for a file that starts over, and never too high for one that resumes. Every retry that was promised was there.
- Following the plan to its end, with no breaks, in 600 schools. Four had a planned file go to the stick list, as in question 1.
- One large file alone in 1,200 schools. "Too big" was always true. Four resuming files that were for the stick "in our hours" were planned once their shakiest hours had a cut, which is the greedy search that README.md describes.
- 36,000 random presses, entries and jumps of the clock, in 180 schools. Nothing panicked, and each diary opened again.
- Killing the browser with the clock set back or ahead between visits, a stopwatch started in the year 2000, and going Back to a tab after another had changed the diary.
- Copies that were empty, cut short, doubled or opened twice, two Undos, removing a row of a lesson's form, the diary's sorting, search and pages, odd names, and printing in dark mode.
- Up to 120 files, on a shaky line with our hours and many last tries, were planned in 2 s at most.
