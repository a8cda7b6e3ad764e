// A diary of a school's downloads, which learns when the connection holds up and plans around it.
import icons { Icon }
import messages
import ./rules/diary { Diary }
import ./school
import ./screens/connection { ConnectionScreen }

view Page() {
  <header class="masthead">
    <div class="masthead-row">
      <hgroup>
        <h1><Icon name={icons.mountain_snow}/>{say(:title)}</h1>
        <p>{say(:tagline)}</p>
      </hgroup>
    </div>
  </header>
  <main>
    if school.is_example { <ExampleBanner/> }
    <ConnectionScreen/>
  </main>
}

view ExampleBanner() {
  <div class="banner">
    <p>{say(:example)}</p>
    <button on.click={school.replace_diary(Diary {})}>{say(:begin)}</button>
  </div>
}

table Say | text: Literal? {
  title   | `School Download Diary`
  tagline | `Learn when the connection holds up, and have the files in time for class.`
  example | `This is a made-up school to try things on. Nothing you change here is saved.`
  begin   | `Start our own diary`
}

Say is translated
