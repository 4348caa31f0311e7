// How a season stands on a date, after that day's samples and before its closings. It's all read
// from the grading of the samples so far, in which each lot that's still open goes on to close.
import ./beans { BeanCount }
import ./days { Day }
import ./grading { Ending, Grading }
import ./inspection { Inspection, Plan }

fn is_to_come(ending: Ending, grading: Grading, date: Day) -> Bool {
  grading.outcomes[ending.lot].inspection.verdict is :undecided and ending.date >= date
}

// Returns how each open lot will end if no more samples come, in the order in which they'd close.
pub fn closings_to_come(grading: Grading, date: Day) -> List<Ending> {
  grading.endings.filter(ending => is_to_come(ending, grading, date))
}

// How many more beans complete an open lot's next draw, and how many complete all of its draws.
pub data Request { send: BeanCount, at_most: BeanCount }

pub fn request(inspection: Inspection, plan: Plan) -> Request {
  Request { send: inspection.missing, at_most: plan[plan.size - 1].total - inspection.cut }
}
