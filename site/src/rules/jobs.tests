import ./deck { Deck }
import ./helpers { plan_with, span }
import ./lengths { foot }
import ./plan { Plan }

fn job_of(plan: Plan) -> Project { Project { plan, offers: [] } }

// Whether a job with this plan takes the place of the kept one when it's replaced.
fn is_kept(plan: Plan) -> Bool {
  jobs = Jobs { current: job_of(plan), previous: job_of(plan_with([12])) }
  jobs.replaced_by(job_of(plan_with([10]))).previous == jobs.current
}

expect is_kept(plan_with([8]))
expect not is_kept(plan_with([], Deck { length: 30 * foot }))

test "a job whose boards are all to buy is kept" {
  var plan = plan_with([])
  plan.lay(span(0, 0, 6), :store(8 * foot))
  expect is_kept(plan)
}

test "the example is kept only if its plan has changed, whatever its prices" {
  var plan = example.project().plan
  expect not is_kept(plan)
  plan.remove(span(0, 0, 12))
  expect is_kept(plan)
}

test "a job that's replaced by itself doesn't push out the kept one" {
  jobs = Jobs { current: job_of(plan_with([8])), previous: job_of(plan_with([12])) }
  expect jobs.replaced_by(jobs.current) == jobs
}
