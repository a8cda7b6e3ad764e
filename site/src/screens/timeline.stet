// The coming days, with each download drawn over the connection that it can expect.
import icons { Icon }
import messages
import ../phrases
import ../rules/bands { Band, bands_in }
import ../rules/presence { Presence }
import ../rules/readout { held_time }
import ../rules/search { days_planned }
import ../rules/week { Minute, Span, minutes_a_day, start_of_day }
import ../school
import ../words

live held = if school.current.timer?.has_time_held(school.now) == true {
  held_time(school.plan)
} else {
  []
}

pub view Timeline() {
  live hours = school.survey.hours_of_day()
  live today = start_of_day(school.now)
  live last_due = school.plan.advice.last()?.need.due else @today
  live last_day = min((@last_due - @today) / minutes_a_day, days_planned)

  first_hour = @hours.first() else return

  <figure class="panel timeline measure-speed" aria-label={say(:title)}>
    <div class="days">
      <span></span>
      <div class="axis">
        for hour in @hours { <span>{hour}</span> }
      </div>
      for day in 0..=@last_day {
        from = @today + day * minutes_a_day + first_hour * 60
        <span class="day-name">{words.day(from, school.now)}</span>
        <Day shown={Span { from, to: from + @hours.size * 60 }}/>
      }
    </div>
    <Legend/>
  </figure>
}

// How far along a span this minute is, as a percentage.
fn along(span: Span, minute: Int) -> F64 {
  F64(minute.clamp(span.from, span.to) - span.from) * 100.0 / F64(span.minutes())
}

view Stretch(span: Span, within: Span, children: view(), ...div) {
  (left, right) = (along(within, span.from), along(within, span.to))
  <div style.left="{left}%" style.width="{right - left}%" ...>children()</div>
}

view Day(shown: Span) {
  <div class="track">
    for band in bands_in(shown, school.plan.timetable.conditions) key band.span.from {
      <Stretch
        span={band.span}
        within={shown}
        class="band"
        class.unknown={band.ground == :unknown}
        class.unpowered={band.ground == :unpowered}
        data-shade={shade(band)}
      />
    }
    for span in school.current.presence.times_alone(shown) key span.from {
      label = "{say(:nobody)}, {words.clocks(span)}"
      <Stretch span={span} within={shown} class="nobody" role="img" aria-label={label}/>
    }
    if shown.from < school.now {
      <Stretch span={Span { from: shown.from, to: school.now }} within={shown} class="gone"/>
    }
    for span in @held.filter(it => it.overlaps(shown)) key span.from {
      name = school.current.timed_file()?.name else say(:running)
      <Bar name={name} span={span} spare_from={span.to} shown={shown} is_running/>
    }
    for sitting in school.sittings.filter(it => it.span.overlaps(shown)) key sitting.span.from {
      <Bar
        name={sitting.need.file.name}
        span={sitting.span}
        spare_from={sitting.spare_from()}
        shown={shown}
        is_last_try={sitting.is_last_try}
      />
    }
    for lesson in school.current.lessons if start_of_day(lesson.start) == start_of_day(shown.from) {
      label = "{lesson.title}, {words.clock(lesson.start)}"
      <span
        class="flag"
        role="img"
        aria-label={label}
        data-tip={label}
        style.left="{along(shown, lesson.start)}%"
      >
        <Icon name={icons.book_open}/>
      </span>
    }
  </div>
}

// A sitting that runs past midnight has a bar on each of its days.
view Bar(
  name: Str,
  span: Span,
  spare_from: Minute,
  shown: Span,
  is_running: Bool = false,
  is_last_try: Bool = false,
) {
  part = Span { from: max(span.from, shown.from), to: min(span.to, shown.to) }
  times = if span.minutes() < minutes_a_day {
    "{name}, {words.clocks(span)}"
  } else {
    "{name}, {words.moment(span.from)} – {words.moment(span.to)}"
  }

  label = if is_last_try { "{times} · {phrases.last_try()}" } else { times }

  <Stretch
    span={part}
    within={shown}
    class="bar"
    class.held={is_running}
    class.last-try={is_last_try}
    role="img"
    aria-label={label}
    data-tip={label}
  >
    <i style.width="{along(part, spare_from)}%"></i>
    <span>{name}</span>
  </Stretch>
}

fn shade(band: Band) -> Int? {
  if band.ground is :known(speed) { school.survey.shade_of(speed) } else { none }
}

view Legend() {
  <ul class="legend">
    if not @held.is_empty() { <li><i class="key-held"></i>{say(:running)}</li> }
    <li><i class="key-download"></i>{say(:download)}</li>
    if school.sittings.any(it => it.is_last_try) {
      <li><i class="key-last-try"></i>{phrases.last_try()}</li>
    }
    <li><i class="key-retries"></i>{say(:retries)}</li>
    <li><i class="key-lesson"></i>{say(:lesson)}</li>
    <li>
      <span class="ramp">
        for level in 0..5 { <i data-shade={level}></i> }
      </span>
      {say(:speed)}
    </li>
    <li><i class="unknown"></i>{say(:unknown)}</li>
    <li><i class="unpowered"></i>{say(:no_power)}</li>
    if school.current.presence != (Presence {}) { <li><i class="nobody"></i>{say(:nobody)}</li> }
  </ul>
}

table Say  | text: Literal? {
  title    | `The coming days`
  running  | `Running now`
  download | `Download`
  retries  | `Room for retries`
  lesson   | `Lesson starts`
  speed    | `Slow to fast`
  unknown  | `Unknown`
  no_power | `No power`
  nobody   | `Nobody there`
}

Say is translated
