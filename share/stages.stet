// How far a negotiation has come. While it's open, its buyer is in the running for its rights.
pub table Stage | label: Str      | is_open: Bool {
  inquiry       | "Inquiry"       | true
  negotiating   | "Negotiating"   | true
  ready         | "Ready to sign" | true
  signed        | "Signed"        | false
  reverted      | "Reverted"      | false
  closed        | "Closed"        | false
}

// Whether a director has signed it, even if the deal has been reverted since.
pub fn Stage.was_signed(self) -> Bool { self is :signed | :reverted }

// The rules and the code both rely on these, so only a claim would notice a mistake in them.
claim Stage.signed.was_signed() and Stage.reverted.was_signed()

claim every stage: Stage {
  stage.is_open == (stage is not :closed and not stage.was_signed())
}
