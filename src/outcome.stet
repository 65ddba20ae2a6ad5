// How a group ended, and why.
import ./delivery { Lag }
import ./release { Defect }
import ./rules { Objection }
import ./site { Address }

pub type Failure =
  | defect(Address, Defect)
  | objection(Objection)
  | not_uploaded(Address, reason: Text)
  | draft_not_delivered(Address, Lag)
  | not_served(Address, Lag)
  | server_behind(Lag)
  | server_stopped(Lag)
  | change_not_made(reason: Text)
  | change_in_doubt(reason: Text)
  | changed_meanwhile
  | interrupted

pub Failure is Shown {
  fn text(self) -> Text {
    match self {
      :defect(address, defect) => "{address} {defect}"
      :objection(objection) => "{objection}"
      :not_uploaded(address, reason) => "the draft of {address} wasn't uploaded: {reason}"
      :draft_not_delivered(address, lag) => "the draft of {address} didn't appear on {lag}"
      :not_served(address, lag) => "{address} isn't confirmed on {lag}"
      :server_behind(lag) => "old pages may still be live on {lag}"
      :server_stopped(lag) => "it couldn't be confirmed on {lag}"
      :change_not_made(reason) => "the origin didn't make the change: {reason}"
      :change_in_doubt(reason) => "the origin didn't say whether it made the change: {reason}"
      :changed_meanwhile => "another run changed it meanwhile"
      :interrupted => "the run was interrupted"
    }
  }
}

pub type Outcome =
  | done                  // every delivery server was seen to have it
  | unconfirmed(Failure)  // some readers may have it
  | held(Failure)         // this run didn't change it
  | blocked(Cause)        // nor this, because of another group

// A failure, and the position of the group that had it.
pub data Cause { group: Size, failure: Failure }

// What holds back the groups that wait for this one, which is at position `group`.
pub fn Outcome.cause(self, group: Size) -> Cause? {
  claim (result is none) == (self is :done)
  claim if self is :blocked(first) { result == first }

  match self {
    :done => none
    :unconfirmed(failure) | :held(failure) => Cause { group, failure }
    :blocked(cause) => cause
  }
}
