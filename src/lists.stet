// A fact about Stet's lists that both the code and its proofs need.

// The most items that a List can have. A proof's own lists have no limit, so a lemma that needs one
// has to ask for it.
pub const list_limit = 1 << 48
