// Limits the uploads and checks that are under way.
import semaphore
import ./outage { Outages, Step }

pub shared port Jobs = semaphore.Semaphore

// Makes the call once there's a permit for it. It fails with an `outage.Fault` instead if the run
// has given up by then, or if the same call has failed meanwhile.
pub fn when_free<E>(step: Step, server: Str, subject: Str, call: fn() fails E) {
  asked = Clock.monotonic()
  semaphore.with_permit(Jobs, () => {
    if Outages.reason_to_stop(step) is some(fault) { fail fault }
    if Outages.failure_since(server, subject, asked) is some(fault) { fail fault }
    call()
  })
}
