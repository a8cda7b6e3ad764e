// A plan as someone follows it: one sitting after another.
import ./diary { Timer }
import ./lessons { Need }
import ./outlook { Outlook }
import ./planner { Plan }
import ./week { Minute, Span }

// `number` counts from 1, among the file's `count` sittings, which include one that's running.
pub data Sitting { span: Span, need: Need, outlook: Outlook, number: Int, count: Int }

// If nothing breaks, a sitting fetches a part of its file, finishes it, or isn't needed.
pub type Purpose = part | finish(by: Minute) | spare

pub fn Sitting.purpose(self) -> Purpose {
  finish = @outlook.unbroken_finish else return :part
  if finish <= @span.from { :spare } else if finish <= @span.to { :finish(finish) } else { :part }
}

// From this minute on, the sitting is room for retries.
pub fn Sitting.spare_from(self) -> Minute {
  (@outlook.unbroken_finish else @span.to).clamp(@span.from, @span.to)
}

// The timer for a file's first sitting, which may be started sooner than the plan says.
pub fn Sitting.start(self, plan: Plan, now: Minute) -> Timer {
  Timer {
    file_id: @need.file.id,
    start: now,
    until: plan.timetable.conditions.power.lasts_until(now, now + @span.minutes()),
    later: plan.timetable.sittings_of(@need.file.id).filter(span => span.from >= @span.to),
    should_pause: @purpose() == :part,
  }
}

pub fn sittings_in(plan: Plan) -> List<Sitting> {
  var sittings = List<Sitting>()
  for advice in plan.advice {
    spans = plan.timetable.sittings_of(advice.need.file.id)
    (outlook, begun) = match advice.verdict {
      :download(planned) => (planned, 0)
      :running if not spans.is_empty() => {
        (Outlook(advice.need, plan.held_time() + spans, plan.timetable.conditions.forecast), 1)
      }
      else => continue
    }

    for index, span in spans {
      sittings.push(Sitting {
        span,
        need: advice.need,
        outlook,
        number: begun + index + 1,
        count: begun + spans.size,
      })
    }
  }

  sittings.sorted_by(sitting => sitting.span.from)
}
