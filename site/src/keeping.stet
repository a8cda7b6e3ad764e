// The foot of the page: saving a copy of the diary, opening one, and starting afresh.
import browser
import icons { Icon }
import messages
import uploads
import widgets/dialog
import widgets/toasts
import ./rules/backup { read_backup, write_backup }
import ./rules/diary { Diary }
import ./rules/week { date_of }
import ./school

pub view Keeping() {
  <footer class="keeping">
    <p class="muted">{say(:where_kept)}</p>
    <div class="row">
      <uploads.FileButton
        class="small"
        accept=".json"
        multiple={false}
        on.files={for file in value { open_copy(file) }}
      >
        <Icon name={icons.folder_open}/>{say(:open)}
      </uploads.FileButton>
      if not school.is_example {
        <button class="small" on.click={save_copy()}><Icon name={icons.save}/>{say(:save)}</button>
        <button class="small ghost" on.click={erase()}>{say(:erase)}</button>
      }
    </div>
  </footer>
  <dialog.ConfirmDialog/>
}

fn save_copy() {
  Files.download(File([write_backup(school.current)], "download-diary-{date_of(school.now)}.json"))
}

action open_copy(file: File) {
  queue if running

  opened = read_backup((await Files.read_text(file)) else "") else {
    toasts.show(say(:not_a_diary), kind: :error)
    return
  }

  detail = say(:contents(opened.attempts.size, opened.lessons.size))
  if await dialog.confirm(
    say(:ask_replace),
    detail: detail,
    accept: say(:replace),
    is_destructive: true,
  ) {
    school.replace_diary(opened)
  }
}

action erase() {
  skip if running

  if await dialog.confirm(
    say(:ask_erase),
    detail: say(:erase_detail),
    accept: say(:erase_all),
    is_destructive: true,
  ) {
    school.replace_diary(Diary {})
  }
}

table Say                               | text: Literal? {
  where_kept                            | `Your diary stays in this browser and is sent nowhere. Save a copy now and then.`
  open                                  | `Open a copy`
  save                                  | `Save a copy`
  erase                                 | `Erase the diary`
  not_a_diary                           | `That file isn’t a copy of a diary, or it’s damaged. Nothing was changed.`
  ask_replace                           | `Replace this diary with the copy?`
  contents(attempts: Int, lessons: Int) | `The copy has {attempts, plural, one {# attempt} other {# attempts}} and {lessons, plural, one {# lesson} other {# lessons}}.`
  replace                               | `Replace`
  ask_erase                             | `Erase the whole diary?`
  erase_detail                          | `Every attempt, lesson and power hour will go, and so will our hours. This can’t be undone.`
  erase_all                             | `Erase it all`
}

Say is translated
