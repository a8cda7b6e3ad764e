// What the diary has learned, as a square for each hour of the week.
import locale
import messages
import ../rules/forecast { Evidence }
import ../rules/survey { Survey }
import ../rules/week { HourOfWeek }
import ../school
import ../words

type Measure = speed | drops

pub view ConnectionScreen() {
  var measure = Measure.speed
  var picked: Int? = none
  live chosen = if @picked is none { school.survey.fastest() } else { @picked }

  <header class="screen-head">
    <hgroup><h2>{say(:title)}</h2><p>{say(:learned_from(school.current.attempts.size))}</p></hgroup>
    <div class="segmented">
      <button aria-pressed={@measure == :speed} on.click={@measure = :speed}>{say(:speed)}</button>
      <button aria-pressed={@measure == :drops} on.click={@measure = :drops}>{say(:drops)}</button>
    </div>
  </header>
  if school.survey.hours_of_day().is_empty() {
    <p class="empty">{say(:nothing_yet)}</p>
  } else {
    <div class="with-aside">
      <div class="panel">
        <HourGrid measure={@measure} chosen={@chosen} on.pick={@picked = value}/>
        <Legend measure={@measure}/>
      </div>
      <aside class="stack">
        if @chosen is some(hour) { <HourDetail hour={hour}/> }
        <Highlights/>
      </aside>
    </div>
  }
}

view HourGrid(measure: Measure, chosen: Int?, on.pick: Int) {
  <div class="hours measure-{measure.name}" role="group" aria-label={say(:title)}>
    <span></span>
    for day in 0..7 { <b>{words.weekday(day)}</b> }
    for row in school.survey.hours_of_day() {
      <span class="row-label">{words.clock(row * 60)}</span>
      for day in 0..7 {
        hour = day * 24 + row
        <Square
          hour={hour}
          measure={measure}
          aria-pressed={chosen == hour}
          on.click={on.pick(hour)}
        />
      }
    }
  </div>
}

// What a square says, and which of five shades it has.
type Reading { figure: Text, spoken: Text, shade: Int }

fn reading(evidence: Evidence, measure: Measure, survey: Survey) -> Reading? {
  if measure == :drops {
    chance = try evidence.drop_chance()
    figure = locale.percent(chance)
    return Reading { figure, spoken: figure, shade: (chance * 5.0).floor().to_int_clamped(0, 4) }
  }

  speed = try evidence.speed()
  shade = survey.shade_of(speed)
  Reading { figure: words.megabytes_an_hour(speed), spoken: words.speed(speed), shade }
}

view Square(hour: HourOfWeek, measure: Measure, ...button) {
  live evidence = school.survey.hours[hour]
  live found = reading(@evidence, measure, school.survey)
  live blank = say(if school.survey.is_powered[hour] { :unknown } else { :no_power })

  <button
    class="plain square"
    class.unknown={@found is none and school.survey.is_powered[hour]}
    class.unpowered={not school.survey.is_powered[hour]}
    class.thin={@found is not none and @evidence.is_thin()}
    data-shade={@found?.shade}
    aria-label="{words.hour(hour)}: {@found?.spoken else @blank}"
    ...
  >
    if @found is some(found) { {found.figure} } else if school.survey.is_powered[hour] { "?" }
  </button>
}

view Legend(measure: Measure) {
  <ul class="legend measure-{measure.name}">
    <li>
      <span class="ramp">
        for shade in 0..5 { <i data-shade={shade}></i> }
      </span>
      {say(if measure == :speed { :speed_key } else { :drop_chance })}
    </li>
    <li><i class="thin"></i>{say(:thin)}</li>
    <li><i class="unknown"></i>{say(:unknown)}</li>
    <li><i class="unpowered"></i>{say(:no_power)}</li>
  </ul>
}

view HourDetail(hour: HourOfWeek) {
  live evidence = school.survey.hours[hour]

  <section class="panel hour-detail" aria-live="polite">
    <h3>"{words.hour(hour)}–{words.clock(hour * 60 + 60)}"</h3>
    if @evidence.drop_chance() is some(chance) {
      <dl class="facts">
        <dt>{say(:average)}</dt>
        <dd>{@evidence.speed().map(it => words.speed(it)) else say(:unknown)}</dd>
        <dt>{say(:counted_on)}</dt><dd>{words.speed(@evidence.safe_speed())}</dd>
        <dt>{say(:drop_chance)}</dt><dd>{locale.percent(chance)}</dd>
      </dl>
      <p>{describe(@evidence)}</p>
      if @evidence.speed() is none {
        <p>{say(:no_speed_note)}</p>
      } else if @evidence.is_thin() {
        <p>{say(:thin_note)}</p>
      }
    } else {
      <p>{say(:untried_note)}</p>
    }
    if not school.survey.is_powered[hour] { <p>{say(:no_power_note)}</p> }
  </section>
}

fn describe(evidence: Evidence) -> Text {
  if evidence.minutes == 0 { return say(:found_broken(evidence.drops)) }
  say(:evidence(evidence.attempts, words.length(evidence.minutes), evidence.drops))
}

view Highlights() {
  live powered = school.survey.powered_hours().size
  live tried = school.survey.tried_hours().size

  <section class="panel highlights">
    <h3>{say(:highlights)}</h3>
    <dl class="facts">
      if school.survey.fastest() is some(hour) {
        <dt>{say(:fastest)}</dt><dd>{words.hour(hour)}</dd>
      }
      if school.survey.shakiest() is some(hour) {
        <dt>{say(:shakiest)}</dt><dd>{words.hour(hour)}</dd>
      }
      <dt>{say(:tried)}</dt><dd>{say(:out_of(@tried, @powered))}</dd>
    </dl>
    if @tried < @powered { <p>{say(:explore)}</p> }
  </section>
}

table Say                        | text: Literal? {
  title                          | `When the connection holds up`
  learned_from(count: Int)       | `Learned from {count, plural, one {# attempt} other {# attempts}}, finished or not.`
  nothing_yet                    | `Every hour is still unknown. Log an attempt, and its hours will appear here.`
  speed                          | `Speed`
  drops                          | `Drops`
  speed_key                      | `Megabytes in an hour`
  drop_chance                    | `Chance of a drop in the hour`
  thin                           | `Little evidence`
  unknown                        | `Unknown`
  no_power                       | `No power`
  average                        | `Average speed`
  counted_on                     | `Plans count on`
  evidence(attempts: Int, length: Text, drops: Int) | `{attempts, plural, one {# attempt} other {# attempts}} spent {length} in this hour, with {drops, plural, =0 {no drops} one {# drop} other {# drops}}.`
  found_broken(count: Int)       | `{count, plural, one {# attempt was} other {# attempts were}} found broken in this hour.`
  no_speed_note                  | `Nobody saw how much they fetched, so the speed is unknown and nothing is planned here.`
  thin_note                      | `That is little to go on, so plans are extra wary of this hour.`
  untried_note                   | `Nobody has tried this hour. It could be fast or hopeless, so nothing is planned in it.`
  no_power_note                  | `The school has no power at this hour.`
  highlights                     | `While there is power`
  fastest                        | `Fastest hour`
  shakiest                       | `Most likely to drop`
  tried                          | `Hours tried`
  out_of(count: Int, total: Int) | `{count} of {total}`
  explore                        | `To find more good hours, download something for 20 minutes in one that has a question mark, and log it.`
}

Say is translated
