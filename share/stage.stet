// How far an alteration has got.
pub table Stage | label: Str          | tone: Literal {
  requested     | "Needs a quote"     | "warning"
  quoted        | "Awaiting approval" | "primary"
  approved      | "Ready to paint"    | "success"
  painting      | "Being painted"     | "hue-1"
  finished      | "Finished"          | "closed"
  cancelled     | "Cancelled"         | "closed"
  voided        | "Void"              | "closed"
}

pub fn Stage.is_open(self) -> Bool { self is :requested | :quoted | :approved | :painting }

pub fn Stage.has_approval(self) -> Bool { self is :approved | :painting | :finished }
