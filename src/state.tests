// Only this module can build a State.
pub fn empty_shop() -> State { State {} }
