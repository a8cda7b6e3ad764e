# School Download Diary

A page for a school whose connection is weak. Teachers log each download, finished or broken. The page learns the speed and the chance of a drop for every hour of the week, says when to start each lesson's files, and flags those that are better brought on a memory stick. It has no server, and the diary stays in the browser.

It's written in Stet, whose pages are experimental. It has only been tried in Chromium, and on made-up data.

## Using it

A first visit shows a made-up school, which is never saved. Press **Start our own diary**, and then:

1. Under **Power**, give the hours with electricity, and any cuts that have been announced.
2. **Log an attempt** after each download, or press **Time a download** as it starts. **Diary** lists the attempts, and **Connection** shows what they've taught.
3. Under **Lessons**, add each lesson's files, and tick those that can resume.
4. Follow the **Plan**. It's worked out afresh as time passes, so press **Time it** when you start a file, and nothing else is planned in the time that it holds.

The page downloads nothing itself. **Save a copy**, at its foot, writes the diary to a file.

    stet run --watch    # serves it at http://127.0.0.1:8080
    stet test           # checks the code and runs its tests
    stet prove          # proves its claims
    stet release        # writes the site to site/dist

## While the stopwatch runs

**Time it** holds the line for as long as the sitting was planned to last, or until the power goes. **Time a download** holds no time. While held time remains, the next sitting may start as that ends.

Until it runs out, the held time is drawn in gold on the timeline, wherever it has power. It shows what the line is really doing, so unlike a planned sitting it can be in an untried hour, or run past a lesson that was moved. If the sitting was to end in a pause, the stopwatch says when, and goes on saying so until the attempt is saved or discarded, or the file is no longer wanted.

With no time held, or once it has run out, no sitting starts sooner than 15 minutes from now. That's a margin and not a forecast: the page can't know when the download will end, and it may well take longer. So the sittings keep moving later until the attempt is saved or discarded, and a file whose lesson is close can end up on the stick list.

The file's later sittings, second chances included, stay its own until the attempt is saved or discarded, and then the plan is worked out afresh. They're freed if the file is deleted or arrives. Its first sitting is the one that's being timed, even if **Time it** was pressed a day early, so that one's planned time isn't kept.

- A later sitting isn't shown if any of it loses its power or its known speed, or would end after the lesson starts. Whatever part of it comes before the lesson still goes to no other file, since this one is likely to want it back.
- If the stopwatch runs on toward a later sitting, the 15 minutes apply to that too, and it's shown with a later start and the same end.

## Its rules

| Rule | Proved | Only tested |
|-|-|-|
| Planned downloads never overlap | No two sittings on a timetable share a minute, and none is in the time held for a running download | How long that time is held |
| Nothing starts on top of a running download | While the stopwatch runs, no sitting starts this minute. With no time held, or none left, none starts within 15 minutes | That the next sitting does start as soon as it may |
| A running file keeps its later sittings | No other file has a minute of the sittings saved with the stopwatch, up to the lesson's start, unless the file is gone or has arrived | That Time it saves the right ones, that they're still listed, and that they're freed |
| They never run without power | Every planned minute is one that the diary counts as having power, and no minute of a cut counts | Which minutes a weekly period covers, as across midnight |
| Untried hours are unknown, and never assumed to be fast | An hour that no attempt ran in has no speed, and no minute of it is planned. The speed that a plan may count on is never above the hour's average | That such hours are drawn as unknown, and which hour of the week a date and time are in |
| Broken attempts are evidence | An hour's time adds up every attempt, and its speed every attempt whose progress is known, however they ended. Each broken one is a drop in its last hour | Turning drops into a chance |
| Downloads fit between now and the lesson | No sitting starts in the past, or ends after the deadline that it's booked with | That this deadline is its lesson's start |
| Files that resume differ from those that start over | A file that can't resume gets no credit for earlier progress | The odds of each kind, against playing out every pattern of drops in short sittings |
| A planned file has room for a retry, and the chance that was asked for | | All of it, on generated diaries, and the reasons given for a stick. A running file's sittings are kept whatever its chance has become |

The search for sittings isn't proved. Each sitting that it proposes is checked, on every call, by a proved timetable, and the planner panics if one is refused. That it finds sittings when there are some is only tested. It's greedy, so it can flag a file that a perfect planner would fit. The forms, the saving and all that's drawn are only tested.

## What it assumes

- An attempt's megabytes are spread evenly over its minutes. A break whose progress nobody saw is a drop, and gives no speed. A pause or a power cut isn't a drop. Old attempts count as much as new ones.
- A plan counts on four fifths of an hour's average speed, and on less if it has been timed for under 20 minutes. Each hour starts with half a drop in half an hour against it.
- Drops come independently, and each costs ten minutes, so somebody has to be near enough to restart the download. A long outage isn't allowed for, and the percentages are estimates.
- A file gets up to five sittings of up to eight hours, in the next 14 days. The plan looks for the least time on the connection, and leans toward fewer sittings and earlier ones.
- Times are those of the computer's wall clock, with no allowance for daylight saving, which Bolivia doesn't have.

## The code

site/src/rules/ has the rules, with no vars or views: start at forecast, odds, search, timetable and planner. site/src/school.stet has the state, and screens/ and forms/ have most of the views.

It uses Stet's look, data table, tabs, dialogs, toasts, tooltips, icons and file button. It leaves three parts that might have fitted. The combobox is more than a short list of files needs. The range slider can't give power hours that cross midnight. The data table isn't used for the week's squares, which are a picture with nothing to sort or filter.
