// Why a job can't be planned. An operand is named by its index in `job.operands`.

pub type Refusal =
  // The operand doesn't fit even in an invocation of its own.
  | too_long(Size)
  // The job is indivisible, and this operand can't join those before it.
  | needs_split(Size)

Refusal is Shown {
  fn text(self) -> Text {
    match self {
      :too_long(operand) => "operand {operand} is over the limit even in an invocation of its own"
      :needs_split(operand) => "the job is indivisible, but operand {operand} would pass the limit"
    }
  }
}
