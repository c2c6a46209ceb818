// How long an invocation may be, and how the system that runs it counts.

import ./quoting

pub type Measure =
  // Each argument costs its bytes, and one more for the NUL that ends it.
  | bytes
  // The same, and eight more for its pointer, as a 64-bit kernel counts against ARG_MAX.
  | bytes_and_pointers
  // The UTF-16 units of `Invocation.windows_command_line`, and one more for its NUL.
  | windows

pub data Limit {
  // The most that all of the arguments may cost together, including the program.
  max_length: Int,
  measure: Measure = :bytes,
  // The most bytes in any one argument, without its NUL.
  max_argument_bytes: Int? = none,
}

// Linux's MAX_ARG_STRLEN with 4 KiB pages, less the NUL.
const linux_max_argument_bytes = 131_071

pub fn Limit.bytes(max_length: Int) -> Limit { Limit { max_length } }

// The limit on Linux, where `room` is ARG_MAX less what else counts against it: the environment,
// which costs the same way, the program's path, and 2,048 bytes more for a script's interpreter. A
// wrapper that adds arguments or environment may need more still.
pub fn Limit.linux(room: Int) -> Limit {
  Limit {
    max_length: room,
    measure: :bytes_and_pointers,
    max_argument_bytes: linux_max_argument_bytes,
  }
}

// The limit of CreateProcess.
pub fn Limit.windows() -> Limit { Limit { max_length: 32_767, measure: :windows } }

// What one argument costs.
pub spec fn Measure.cost(self, argument: [u8]) -> Int {
  match self {
    :bytes => argument.size + 1
    :bytes_and_pointers => argument.size + 9
    :windows => quoting.windows_units(argument) + 1
  }
}

pub spec fn Limit.total(self, arguments: [[u8]]) -> Int {
  arguments.sum(argument => @measure.cost(argument))
}

pub spec fn Limit.allows_each(self, arguments: [[u8]]) -> Bool {
  most = @max_argument_bytes else return true
  every argument in arguments { argument.size <= most }
}

pub spec fn Limit.allows(self, arguments: [[u8]]) -> Bool {
  @total(arguments) <= @max_length and @allows_each(arguments)
}

// Returns what's left of `room` after `arguments`, or none if they don't fit in it.
internal fn Limit.room_after(self, room: Int, arguments: [Text]) -> Int? {
  claim (result is not none) == (@total(arguments) <= room and @allows_each(arguments))
  claim if result is some(left) { left == room - @total(arguments) }

  if room < 0 { return none }
  var left = room
  for at, argument in arguments {
    invariant 0 <= left == room - @total(arguments[..at])

    if @max_argument_bytes is some(most) and argument.size > most { return none }
    left -= length_of(argument, @measure)
    if left < 0 { return none }
  }

  left
}

fn length_of(argument: Str, measure: Measure) -> Int {
  pointer_bytes = 8
  match measure {
    :bytes => argument.size + 1
    :bytes_and_pointers => argument.size + 1 + pointer_bytes
    :windows => quoting.windows_length(argument) + 1
  }
}
