// The job that's being planned, and the one before it, which is kept in case of a wrong click.
import ./example
import ./project { Project }

pub data Jobs { current: Project, previous: Project? }

// A job with no boards, or the example as it came, would only push out a real one.
fn is_worth_keeping(job: Project) -> Bool {
  not job.plan.boards.is_empty() and job.plan != example.project().plan
}

pub fn Jobs.replaced_by(self, next: Project) -> Jobs {
  claim result.current == next

  // A job that's worth keeping is still there afterward, and nothing else pushes out the kept one.
  claim if is_worth_keeping(@current) and next != @current {
    identical(result.previous, some(@current))
  } else {
    identical(result.previous, @previous)
  }

  is_kept = next != @current and is_worth_keeping(@current)
  Jobs { current: next, previous: if is_kept { @current } else { @previous } }
}
