// The files that aren't worth an afternoon, as a list to send to whoever is going to town.
import icons { Icon }
import messages
import widgets/toasts
import ../advice { StickButton, describe, explain }
import ../rules/lessons { Need }
import ../school
import ../stopwatch { TryAnywayButton }
import ../words

pub view StickList() {
  live sticks = school.plan.sticks()

  <aside class="panel sticks">
    <h3><Icon name={icons.usb}/>{say(:title)}</h3>
    if @sticks.is_empty() {
      <p>{say(:empty)}</p>
    } else {
      <ul class="rows">
        for item in @sticks key item.need.file.id {
          reason = item.stick_reason() else continue
          <li>
            <div>
              <b>{item.need.file.name}</b>
              <small>{describe(item.need.file)}</small>
              <small class="lesson">"{item.need.lesson} · {words.moment(item.need.due)}"</small>
              <p class="reason">{explain(reason, item)}</p>
              if item.outlook() is some(outlook) {
                first = school.plan.timetable.sittings_of(item.need.file.id)[0]
                <p class="try">{say(:last_try(words.moment(first.from), outlook.percent))}</p>
              }
            </div>
            <StickButton file={item.need.file}/>
            if item.verdict is :stick(_) { <TryAnywayButton need={item.need}/> }
          </li>
        }
      </ul>
      <footer>
        <b>{say(:total(words.size(@sticks.sum(it => Int(it.need.file.size)))))}</b>
        <button class="small" on.click={copy_list(@sticks.map(it => it.need))}>
          <Icon name={icons.clipboard_list}/>{say(:copy_list)}
        </button>
      </footer>
    }
  </aside>
}

action copy_list(wanted: List<Need>) {
  skip if running

  lines = wanted.map(it => say(:line(it.file.name, words.size(it.file.size), words.moment(it.due))))
  if await Clipboard.write("{say(:title)}:\n{lines.join("\n")}") {
    toasts.show(say(:copied), kind: :success)
  } else {
    toasts.show(say(:not_copied), kind: :error)
  }
}

table Say                                 | text: Literal? {
  title                                   | `Bring on a memory stick`
  empty                                   | `Nothing needs a trip to town.`
  last_try(when: Text, percent: Int)      | `It has a last try on {when}, with a {percent}% chance.`
  total(size: Text)                       | `{size} in all`
  copy_list                               | `Copy the list`
  line(name: Text, size: Text, due: Text) | `- {name} ({size}), by {due}`
  copied                                  | `Copied. Send it to whoever is going to town.`
  not_copied                              | `This browser wouldn’t copy the list.`
}

Say is translated
