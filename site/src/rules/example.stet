// A made-up school, so that a first visit has something to show. Its connection is good early in
// the morning, and poor after lunch.
import random
import ./attempts { Attempt }
import ./diary { Diary }
import ./lessons { Lesson, LessonFile }
import ./power { Power }
import ./presence { Presence }
import ./week { Minute, Period, minutes_a_day, start_of_day, weekday }

const days_logged = 84
const usual_hours = [7, 7, 8, 9, 10, 11, 14, 15]

const file_names = [
  "Cuentos en aymara.pdf", "Tablas de multiplicar.mp4", "Mapa de Bolivia.pdf", "La quinua.mp4",
  "Canciones del altiplano.zip", "Fichas de lectura.pdf", "El salar de Uyuni.mp4",
  "Partes de la planta.mp4", "Cuaderno de geometría.pdf", "Aves de los Yungas.mp4",
]

pub fn example_diary(now: Minute) -> Diary {
  weekdays = Period { days: [0, 1, 2, 3, 4], from: 7 * 60, to: 12 * 60 + 30 }
  afternoons = Period { ..weekdays, from: 14 * 60, to: 19 * 60 }
  saturday = Period { days: [5], from: 8 * 60, to: 12 * 60 }

  // Somebody is at the computer before class, at the morning break and after lunch.
  our_hours = [
    Period { ..weekdays, from: 7 * 60, to: 8 * 60 },
    Period { ..weekdays, from: 9 * 60, to: 9 * 60 + 30 },
    Period { ..weekdays, from: 14 * 60, to: 16 * 60 },
  ]

  today = start_of_day(now)
  Diary {
    attempts: past_attempts(today),
    lessons: coming_lessons(today),
    power: Power { periods: [weekdays, afternoons, saturday] },
    presence: Presence { periods: our_hours },
  }
}

fn past_attempts(today: Minute) -> List<Attempt> {
  var rng = random.new(7), attempts = List<Attempt>()
  for days_ago in reverse 1..=days_logged {
    day = Minute.of(today - days_ago * minutes_a_day) else continue
    if weekday(day) > 4 { continue }
    for hour in usual_hours {
      start = day + hour * 60 + rng.below(4) * 5
      is_busy = attempts.last() is some(last) and last.start + last.minutes > start
      is_friday_afternoon = weekday(day) == 4 and hour > 12
      if is_busy or is_friday_afternoon or not rng.chance(0.45) { continue }
      attempts.push(play_attempt(edit rng, start, hour))
    }
  }

  attempts
}

// The usual kilobytes a minute, and the usual minutes between drops.
table connection_at(hour: Int) -> (Int, F64) {
  7..=8   => (5200, 900.0)
  9       => (3600, 400.0)
  10..=11 => (2300, 150.0)
  else    => (900, 55.0)
}

fn play_attempt(edit rng: random.Rng, start: Minute, hour: Int) -> Attempt {
  (usual_speed, usual_run) = connection_at(hour)

  // Thursday is market day, when the whole valley shares the mast.
  crowding = if weekday(start) == 3 { 2 } else { 1 }
  speed = usual_speed * rng.between(75, 125) / 100 / crowding
  needed = rng.between(25, if hour > 12 { 150 } else { 60 })
  held = (-usual_run / F64(crowding) * (1.0 - rng.float()).ln()).to_int_clamped(4, needed)

  name = file_names[rng.below(file_names.size)]
  size = (needed * speed).ceil_div(1000) * 1000
  attempt = Attempt { id: "{start}", name, start, minutes: held, size, outcome: :finished }
  if held == needed { return attempt }
  Attempt { ..attempt, outcome: :broken, reached: held * speed / 1000 * 1000 }
}

fn coming_lessons(today: Minute) -> List<Lesson> {
  [
    lesson("Ciencias: el ciclo del agua", school_day(today, 2) + 10 * 60, [
      file("El ciclo del agua.mp4", 140, false),
      file("Fichas del agua.pdf", 18, false),
    ]),
    lesson("Historia: Tiwanaku", school_day(today, 4) + 11 * 60, [
      file("Documental de Tiwanaku.mp4", 1400, false),
      file("Fotos de la Puerta del Sol.zip", 380, true),
    ]),
    lesson("Matemáticas: fracciones", school_day(today, 6) + 9 * 60, [
      file("Curso de fracciones.zip", 850, true),
    ]),
  ]
}

fn school_day(today: Minute, days_ahead: Int) -> Minute {
  var day = today
  for _ in 0..days_ahead {
    day += minutes_a_day
    while weekday(day) > 4 { day += minutes_a_day }
  }

  day
}

fn lesson(title: Str, start: Minute, files: List<LessonFile>) -> Lesson {
  Lesson { id: title, title, start, files }
}

fn file(name: Str, megabytes: Int, can_resume: Bool) -> LessonFile {
  LessonFile { id: name, name, size: megabytes * 1000, can_resume }
}
