// A diary of a school's downloads, which learns when the connection holds up and plans around it.
import editing { Draft }
import icons { Icon }
import locale
import messages
import page
import widgets/tabs
import widgets/toasts
import widgets/tooltips
import ./forms/attempt_form { AttemptForm }
import ./keeping { Keeping }
import ./phrases
import ./rules/attempt_draft { AttemptDraft }
import ./rules/diary { Diary }
import ./rules/week { date_of }
import ./school
import ./screens/connection { ConnectionScreen }
import ./screens/lesson_list { LessonsScreen }
import ./screens/log { LogScreen }
import ./screens/hours { HoursScreen }
import ./screens/plan { PlanScreen, Step }
import ./stopwatch { RunningDownload, StartButton }

table Screen | title: Say {
  plan       | :plan
  lessons    | :lessons
  connection | :connection
  log        | :log
  hours      | :hours
}

var screen = Screen.plan
var draft: AttemptDraft? = none

fn log_attempt() {
  @draft = AttemptDraft { id: page.uuid(), date: Draft.of(date_of(school.now)) }
}

fn take_step(step: Step) {
  match step {
    :power => @screen = :hours
    :attempts => log_attempt()
    :lessons => @screen = :lessons
  }
}

view Page() {
  <Masthead/>
  <main>
    if school.is_unreadable {
      <p class="alert danger" role="alert">{say(:unreadable)}</p>
    }
    if school.current.start_ahead_of(school.now) is some(start) {
      <p class="alert danger" role="alert">
        {say(:check_clock(locale.date(date_of(start), :long)))}
      </p>
    }
    if school.is_example { <ExampleBanner/> }
    if school.current.timer is some(timer) { <RunningDownload timer={timer}/> }
    <tabs.Tabs
      id="screens"
      aria-label={say(:screens)}
      items={Screen.all}
      selected={@screen}
      on.select={@screen = value}
    >
      view label(item) { {say(item.title)} }
    </tabs.Tabs>
    <tabs.Panel id="screens" class="screen">
      match @screen {
        :plan => <PlanScreen on.step={take_step(value)}/>
        :connection => <ConnectionScreen/>
        :lessons => <LessonsScreen/>
        :log => <LogScreen/>
        :hours => <HoursScreen/>
      }
    </tabs.Panel>
    <Keeping/>
  </main>
  <toasts.ToastList/>
  <tooltips.Tooltips/>
}

view Masthead() {
  <header class="masthead">
    <div class="masthead-row">
      <hgroup>
        <h1><Icon name={icons.mountain_snow}/>{say(:title)}</h1>
        <p class="wide-only">{say(:tagline)}</p>
      </hgroup>
      <div class="row">
        <StartButton/>
        <button class="gold" on.click={log_attempt()}>
          <Icon name={icons.notebook_pen}/>{say(:log_attempt)}
        </button>
      </div>
    </div>
  </header>
  if @draft is some(draft) { <AttemptForm initial={draft} on.close={@draft = none}/> }
}

view ExampleBanner() {
  <div class="banner">
    <p>{phrases.example_warning()}</p>
    <button on.click={school.replace_diary(Diary {})}>{say(:begin)}</button>
  </div>
}

table Say                 | text: Literal? {
  title                   | `School Download Diary`
  tagline                 | `Learn when the connection holds up, and have the files in time for class.`
  begin                   | `Start our own diary`
  log_attempt             | `Log an attempt`
  screens                 | `Screens`
  unreadable              | `The diary in this browser couldn’t be read. If you saved a copy, open it at the foot of the page.`
  check_clock(date: Text) | `Check this computer’s clock. It’s behind the diary’s latest attempt, on {date}, so the plan may be wrong. If the clock is right, correct that attempt.`
  plan                    | `Plan`
  lessons                 | `Lessons`
  connection              | `Connection`
  log                     | `Diary`
  hours                   | `Hours`
}

Say is translated
