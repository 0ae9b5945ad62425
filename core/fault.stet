// Why a model couldn't be run to its end, or couldn't be estimated.

pub type Fault =
  | ruled_out  // Every particle's weight is zero.

pub Fault is Shown {
  fn text(self) -> Text {
    match self {
      :ruled_out => "the observations rule out every particle"
    }
  }
}
