// Re-rates a period in the background, since it may have millions of calls. There's a job for each
// statement, which does a page of calls at each try, so other writes and jobs get turns in between.
import tasks
import server/jobs
import server/jobs_sql { Queue }
import ./ledger { Reratings }
import ./statement { StatementKey }

// A job that keeps failing isn't given up, so its period can't be closed with the old charges.
pub fn run() {
  options = jobs.Options {
    waits: [1s, 10s, 1m],
    give_up: :not_ever,
    max_concurrent: 1,
    try_timeout: 30m,
    limits: tasks.Limits { cpu: :total(30m) },
  }

  Reratings {}.run_calls(:exact, rerate, options)
}

fn rerate(_period: Text, job: jobs.Job<StatementKey>) {
  is_done = ledger.transaction(tx => ledger.rerate_page(edit tx, job.value))
  if not is_done { fail jobs.again_in(0s) }
}
