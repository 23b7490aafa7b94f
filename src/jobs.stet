// A request whose turn has come, and a verdict on it.
import ./registry { Decision }

// `index` is the request's position in arrival order. A job has a question even if no checker is
// asked it, since the journal saves the question's fingerprint.
pub data Job { index: Size, id: Text, question: Text }

// The verdict may be a checker's, a ruling or a reused denial.
pub data Judgment { job: Job, verdict: Decision }

pub spec fn judgments_on(job: Job, judgments: [Judgment]) -> Int {
  judgments.count(judgment => judgment.job == job)
}
