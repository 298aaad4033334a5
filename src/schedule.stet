// Decides when the list and the bill are next worked out, since that takes a pass over the whole
// flood.
import ./events { Event }

const pace = 500ms

pub type Due =
  | not_needed   // Nothing has happened since the last list.
  | at_the_pace  // It's due once `pace` has gone by since the last list.
  | at_once

pub type Schedule {
  pub readonly due: Due = :at_once,
  last_ended_at: MonotonicTime,
  pub readonly last_took: Duration = 0s,
}

// The first list is due at once.
pub fn Schedule.new(now: MonotonicTime) -> Schedule { Schedule { last_ended_at: now } }

// A vote, a cutoff or a keep doesn't wait for the pace, so the latest list never offers an
// amendment that has been reported as ended.
pub fn Schedule.note_event(edit self, event: Event) {
  match event {
    :vote(_) | :cutoff(_) | :keep(_) => @due = :at_once
    :amendment(_) | :check(_) => if @due is :not_needed { @due = :at_the_pace }
  }
}

pub fn Schedule.make_due_at_once(edit self) { @due = :at_once }

pub fn Schedule.note_list(edit self, started_at: MonotonicTime, ended_at: MonotonicTime) {
  @due = :not_needed
  @last_ended_at = ended_at
  @last_took = ended_at - started_at
}

pub fn Schedule.time_left(self, now: MonotonicTime) -> Duration {
  match @due {
    :not_needed => forever
    :at_the_pace => @last_ended_at + pace - now
    :at_once => 0s
  }
}

pub fn Schedule.is_due(self, now: MonotonicTime) -> Bool {
  claim if @due is :at_once { result }

  @time_left(now) <= 0s
}
