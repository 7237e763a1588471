// Brings the reminders that an earlier version saved up to date, as the server starts.
part of reminders

// Earlier versions let the queue give up, and it forgets such a job after 30 days. This moves each
// one to `State.undelivered`, where it stays.
pub fn upgrade_given_up_jobs() {
  stuck = store.read_state(database.jobs(), all => all.stuck(Mails {}, most: system.no_limit))
  given_up = stuck.filter(job => job.is_given_up)
  if given_up.is_empty() { return }

  database.change(rules.no_caller(), (state, tx) => {
    for job in given_up {
      Mails {}.cancel(edit tx, job)
      number = job.value.number
      state.undelivered.put(number, Private(customer_of(state, number), job.last_error))
    }
  })
}
