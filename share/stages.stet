// How far a negotiation has come. While it's open, its buyer is in the running for its rights.
pub table Stage | label: Str      | is_open: Bool {
  inquiry       | "Inquiry"       | true
  negotiating   | "Negotiating"   | true
  ready         | "Ready to sign" | true
  signed        | "Signed"        | false
  reverted      | "Reverted"      | false
  closed        | "Closed"        | false
}

// Whether a director has signed it, even if the deal has been reverted since.
pub fn Stage.was_signed(self) -> Bool { self is :signed | :reverted }
