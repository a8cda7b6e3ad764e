// All that differs between the power and our hours, and the screen's wording. They share that
// screen, so each control needs a name of its own.
part of hours

data Subject { title: Say, subtitle: Say, weekly: WeeklyPanel, one_offs: OneOffPanel }

// The two names are for the buttons that remove an entry and choose a day, given what's shown.
data WeeklyPanel {
  class: Literal,
  entry: fn(Period) -> Entry,
  entry_name: fn(Str) -> Say,
  empty: Say,
  day_name: fn(Str) -> Say,
  from: Say,
  to: Say,
  add: Say,
}

data OneOffPanel {
  class: Literal,
  entry: fn(Span) -> Entry,
  entry_name: fn(Str) -> Say,
  title: Say,
  empty: Say,
  first_day: Say,
  from: Say,
  last_day: Say,
  to: Say,
  add: Say,
  refusal: Say,
}

const power = Subject {
  title: :power_title,
  subtitle: :power_subtitle,
  weekly: WeeklyPanel {
    class: "periods",
    entry: power_hours,
    entry_name: as_shown,
    empty: :no_power_hours,
    day_name: as_shown,
    from: :on_at,
    to: :off_at,
    add: :add_power_hours,
  },
  one_offs: OneOffPanel {
    class: "cuts",
    entry: cut,
    entry_name: as_shown,
    title: :cuts,
    empty: :no_cuts,
    first_day: :cut_day,
    from: :cut_at,
    last_day: :back_day,
    to: :back_at,
    add: :add_cut,
    refusal: :bad_cut,
  },
}

fn power_hours(period: Period) -> Entry { :power_hours(period) }
fn cut(span: Span) -> Entry { :cut(span) }
fn as_shown(label: Str) -> Say { :as_shown(label) }

const presence = Subject {
  title: :our_title,
  subtitle: :our_subtitle,
  weekly: WeeklyPanel {
    class: "our-hours",
    entry: our_hours,
    entry_name: our_hours_name,
    empty: :always_there,
    day_name: there_on,
    from: :there_from,
    to: :there_until,
    add: :add_our_hours,
  },
  one_offs: OneOffPanel {
    class: "absences",
    entry: absence,
    entry_name: absence_name,
    title: :absences,
    empty: :no_absences,
    first_day: :away_day,
    from: :away_at,
    last_day: :return_day,
    to: :return_at,
    add: :add_absence,
    refusal: :bad_absence,
  },
}

fn our_hours(period: Period) -> Entry { :our_hours(period) }
fn absence(span: Span) -> Entry { :absence(span) }
fn our_hours_name(label: Str) -> Say { :our_hours(label) }
fn absence_name(label: Str) -> Say { :absence(label) }
fn there_on(day: Str) -> Say { :there_on(day) }

table Say                | text: Literal? {
  every_week             | `Every week`
  overnight              | `into the next day`
  days                   | `Days`
  all_day                | `For the whole day, give 00:00 to 00:00.`
  bad_period             | `Choose at least one day, and give both times.`
  remove(hours: Text)    | `Remove {hours}`
  removed(hours: Text)   | `Removed {hours}`
  as_shown(label: Text)  | `{label}`
  // The power.
  power_title            | `When the school has power`
  power_subtitle         | `No download is ever planned outside these hours.`
  no_power_hours         | `No hours have been given, so nothing can be planned yet.`
  on_at                  | `On at`
  off_at                 | `Off at`
  add_power_hours        | `Add these hours`
  cuts                   | `Power cuts and holidays`
  no_cuts                | `None is expected. Add one when it’s announced, and the plan will move around it.`
  cut_day                | `Cut on`
  cut_at                 | `Cut at`
  back_day               | `Back on`
  back_at                | `Back at`
  add_cut                | `Add this cut`
  bad_cut                | `Give both days and times. The cut has to end after it starts, and in the future.`
  // Our hours.
  our_title              | `When somebody is at the computer`
  our_subtitle           | `A download is only started or restarted in these hours, but it may run on alone.`
  our_hours(hours: Text) | `our hours {hours}`
  always_there           | `No hours have been given, so somebody is taken to be there all the time, but for absences.`
  there_on(day: Text)    | `There on {day}`
  there_from             | `There from`
  there_until            | `There until`
  add_our_hours          | `Add our hours`
  absence(hours: Text)   | `the absence {hours}`
  absences               | `Absences`
  no_absences            | `None is expected. Add one for any time when nobody will be there, whatever the weekly hours say.`
  away_day               | `Away on`
  away_at                | `Away at`
  return_day             | `Returning on`
  return_at              | `Returning at`
  add_absence            | `Add this absence`
  bad_absence            | `Give both days and times. The absence has to end after it starts, and in the future.`
}

Say is translated
