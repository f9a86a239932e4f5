// What a deframer does with a frame that fails its check. This is a type of its own, and not a
// Bool, so that no other module can choose to accept such frames without calling
// `Policy.accepting`. deframer.stet says who may call that, so add no other way to make one here.
// test/marked_policy.sh has a stand-in for this file, which has to offer the same calls.

pub type Policy { pub readonly accepts_damaged: Bool }

pub fn Policy.dropping() -> Policy {
  claim not result.accepts_damaged

  Policy { accepts_damaged: false }
}

pub fn Policy.accepting() -> Policy {
  claim result.accepts_damaged

  Policy { accepts_damaged: true }
}
