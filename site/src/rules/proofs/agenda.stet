part of agenda

spec fn are_apart(sittings: [Sitting]) -> Bool {
  every later in 0..sittings.size {
    every earlier in 0..later { not sittings[earlier].span.overlaps(sittings[later].span) }
  }
}

proof fn advice_has_one_place(plan: Plan) {
  require plan.has_distinct_files()

  claim if sittings_in(plan) returns listed {
    every item in plan.advice { places_of(item.need.file, plan, listed) == 1 }
  }
}
