# Reviews

## January 9, 2027, at 1a4ee6a

Two bugs were found, both while the stopwatch runs after **Time it**.

The cases use the ticket's school. It has power from Monday to Friday, 08:00–12:00, and accepts 90%. On each of the last ten Tuesdays and ten Wednesdays, a 600 MB download ran from 08:00 to 10:00 and finished, so a plan counts on 4 MB a minute in those hours. It is Tuesday, March 2, 2027, at 08:00, unless a case says otherwise.

### Bugs

**1. Logging a break while the stopwatch runs takes a file that can't finish off the stick list.**

- **Input.** Course (600 MB, can resume) is for Thursday 09:00. Press Time it, and add a cut on Wednesday, 08:00–12:00. The stopwatch warns, and Course is on the stick list, as it should be. At 09:00 the download breaks and is resumed. Leave the stopwatch running, and press **Log an attempt**: Course, from 08:00 for one hour, broke at 240 MB.
- **Right answer.** The warning stays, and so does Course. It has 360 MB to go, and its last hour carries 240. Counted from 08:00, its time carries at most 480 of 600. README.md says that a running file is on the list while its time couldn't finish it.
- **What it did.** The warning went, and the page said "1 file to download, and nothing to bring on a memory stick" and "Nothing needs a trip to town." That was still so at 09:55, after a reload. Discard put Course back, as too big. Without the cut, the same entry turns Wednesday's sitting, which is needed, into "A second chance, only needed if it hasn't arrived."

**2. After Time it is pressed between five-minute marks, a later sitting's row can promise the file too soon.**

- **Input.** It is 09:59. Course (400 MB, can resume) is for Thursday 09:00, and is planned tomorrow 08:00–09:50. Press Time it, which holds the line until 11:49. Then add an absence tomorrow, 08:00–08:15.
- **Right answer.** Only one held minute has a known speed, so the held time counts for 4 MB. After the press, tomorrow's row should say 09:40. After the absence, 08:15–09:50 carries 380 MB, which makes 384 of 400, so the row should give no time of arrival.
- **What it did.** After the press, the row said "Should be here by 09:35". After the absence it said "Should be here by 09:50 if nothing breaks", while the stopwatch above it said "Its time can't finish it, even if nothing breaks."
- In 10 of 1,200 made-up schools, a row gave an arrival that was five or ten minutes early, or called a sitting a second chance though the held time couldn't finish the file.

### For the owner to decide

Each of these was seen, and follows README.md or a ticket, but could hurt a teacher.

1. **A replaced file counts as downloaded.** Download Song (60 MB). Then reuse its lesson: change the day to March 11, and the file's row to Film, 900 MB. Film is shown as "Downloaded", and the plan says that no lesson is waiting for a file. Its card has no button to take that back. Should a new name and size make it a new file?
2. **"There's still time" can be false before a holiday.** Song (60 MB) is for March 22 at 09:00, and a cut lasts from today until then. The page says "there's still time after that" and "Nothing needs a trip to town", though no minute before the lesson has power. It's only flagged once the lesson is 14 days off, when the school is already shut.
3. **"Yes, somebody saw" can give untried hours a speed.** Add power on weekdays, 14:00–18:00. Try Film (1,500 MB, can resume, for Thursday 09:00) anyway. The power goes at 12:00, with a teacher watching. On Wednesday at 08:00 she presses We paused it, answers yes, and gives 800 MB. The form offers 24 hours, and saves that without a word. Every hour of Tuesday afternoon and night then shows 33 MB/h, and the hours tried go from 4 to 10. Should the form question a length that runs through hours with no power?
4. **Try it anyway, pressed a minute before the power hours, holds nothing.** Press it at 07:59 on Film (300 MB, for 11:00). It says that its time can't finish Film, and at 08:04 Song (60 MB) is planned at 08:20, on top of it. Pressed at 08:00, it holds the line until 09:15. This is part of the question in README.md.
5. **A size that's corrected downward leaves the warning.** Try Film anyway with 3,000 MB typed for 30, and correct that. The line stays held until 12:00, and the stopwatch says that its time can't finish the 30 MB for 11:00.
6. **Five sittings of eight hours can rule out a file that has plenty of time.** With power day and night, a steady 1 MB a minute, and ten days to go, a 2 GB file that resumes is "too big", and a 450 MB one that doesn't has no sitting long enough.
7. **Most wrong clocks get no alert.** With the clock a year ahead, the plan just says that no lesson is waiting for a file. There's no alert five days behind either, if the latest attempt is older than that.

### What was tried

All of this was on the built page in Chromium, or in page tests, and found nothing else.

- 1,200 made-up schools in Bolivia's time zone, each read from the screen before a press of Time it or Try it anyway, after it, and some time later. A separate model checked overlaps, power, known hours, our hours, deadlines, room for a retry, lost files, times of arrival, the time that Try it anyway holds, and three of the reasons for a stick. It didn't check the percentages.
- Killing the browser just after a press and just after a save, full storage, double clicks, replacing the diary with a copy, and a phone's screen. With one lesson open in two tabs, the later save drops a file that the other added, which the owner has already accepted.
- Sizes typed in English and Spanish, such as 1,5 and 1.400. None was misread.
- 200 files and 1,100 attempts, with power day and night, were planned in about 4 s.
