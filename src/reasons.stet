// Why something wasn't done, and how that's worded.

// Why a filing gets a `refused` notice. The desk has still acted on it.
pub type Refusal = id_of_another | late | no_change | no_place | changes_kept_words

pub fn Refusal.reason(self) -> Text {
  match self {
    :id_of_another => "another sponsor has used that id"
    :late => "it was filed after the cutoff"
    :no_change => "it would change nothing"
    :no_place => "it quotes no words to say where it goes"
    :changes_kept_words => "it would change words that the chamber has kept"
  }
}

// Why an event makes a bad line, and changes nothing.
pub type BadEvent =
  | id_in_use
  | unknown_amendment
  | not_pending
  | never_passed
  | already_passed
  | malformed_keep
  | keep_when_closed
  | keep_during_check

pub fn BadEvent.reason(self) -> Text {
  match self {
    :id_in_use => "an amendment with that id has been filed already"
    :unknown_amendment => "no amendment with that id has been filed"
    :not_pending => "that amendment is no longer pending"
    :never_passed => "that amendment hasn't passed its check"
    :already_passed => "that amendment has passed its check already"
    :malformed_keep => `a keep needs either "words", or "whole":true with no quotation`
    :keep_when_closed => "the passage is closed"
    :keep_during_check => "an amendment to the passage is being checked"
  }
}

// The passage, the version or the quotation that an event gives doesn't match the bill. A filing is
// refused for that, and any other event makes a bad line.
pub type BadReference = no_such_passage | other_version(current: Int) | not_found | ambiguous

pub fn BadReference.reason(self) -> Text {
  match self {
    :no_such_passage => "the bill has no such passage"
    :other_version(current) => "the passage is at version {current}"
    :not_found => "the quoted words aren't in the passage as it stands"
    :ambiguous => "the quoted words are in the passage more than once"
  }
}
