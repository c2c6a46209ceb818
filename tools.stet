// What a caller says about the program that it launches.

pub data Tool {
  // The program, and any words that begin every invocation, as in `["git", "add"]`.
  command: List<Text>,
}
