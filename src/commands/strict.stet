// What `--strict` asks of a publish or a rollback before it starts.
import ../rehearsal
import ../report { Report }
import ../rollout { Rollout }
import ../site { Site }

// Returns none if a strict run may start.
pub fn refusal(work: Rollout, index: Site) -> Report? {
  claim any rehearsal.of(judged, tried, groups) returned rehearsed {
    identical(judged, index)
      and identical(tried, work.release)
      and groups == work.groups
      and (result is none) == rehearsed.problems.is_empty()
  }

  claim if result is some(refused) { not refused.is_complete }

  rehearsed = rehearsal.of(index, work.release, work.groups)
  if rehearsed.problems.is_empty() { return none }
  Report { ..report.of_rehearsal(rehearsed), is_complete: false }
}
