fn message(refusal: Refusal) -> Text { "{refusal}" }

test message {
  :bad_tool("-c", :used_twice)                       => "the tool's description is wrong at '-c': a switch can only mean one thing"
  :bad_setting(none, "-g", :unknown_option)          => "the job can't set -g: the tool has no such option"
  :bad_setting(3, "-g", :given_twice)                => "operand 3 can't set -g: it's set twice"
  :bad_fixed_setting("out", "-y", :whole_invocation) => "the fixed operand 'out' can't set -y: the option applies to a whole invocation"
  :unsafe_operand(3)                                 => "the tool would misread operand 3, however it was written"
  :stays_on(3, "-C")                                 => "operand 3 needs -C, which can't be reset before the trailing operands"
  :reserved_name("s.1.list")                         => "the operand 's.1.list' has a name that file_stem could give an argument file or a list"
  :too_long(3)                                       => "operand 3 is over the limit even in an invocation of its own"
  :needs_split(3, :length)                           => "the job is indivisible, but operand 3 would pass the limit"
  :needs_split(3, :setting("-C"))                    => "the job is indivisible, but operand 3 needs a setting of -C that takes a new invocation"
  :needs_split(3, :sole_list)                        => "the job is indivisible, but operand 3 can't be written in the tool's list of operands"
}
