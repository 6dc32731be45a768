// The integers that a program reads, which are separated by any whitespace.
import big
import io

pub data NotAnInteger { line_number: Int }

pub NotAnInteger is Shown {
  fn text(self) -> Text {
    "line {@line_number} of the input has something that isn't an integer"
  }
}

pub type Input { reader: io.Reader, line_number: Int = 0, waiting: Deque<Text> = Deque() }

pub fn Input.new() -> Input { Input { reader: io.stdin() } }

// Returns none at the end. It only reads a line when it needs one, so the numbers can be typed.
pub fn Input.next_integer(edit self) -> big.Integer? {
  loop {
    if @waiting.pop_front() is some(word) {
      return big.Integer.parse_decimal(word, max_digits: word.size)
        else fail NotAnInteger { line_number: @line_number }
    }

    line = try @reader.read_line()
    @line_number += 1
    for word in line.words() { @waiting.push_back(word.utf8_lossy()) }
  }
}

// Whether reading began, and left anything but whitespace. All the rest of a file counts, but only
// the rest of the line from a pipe or a terminal, where reading on could wait forever.
pub fn Input.has_leftovers(take self) -> Bool {
  claim before io.Reader.next { Input.is_from_file returned true }
  claim never uses Stdin except [io.Reader.next]

  if not @waiting.is_empty() { return true }
  if @line_number == 0 or not @is_from_file() { return false }
  while @reader.next() is some(chunk) {
    if not chunk.trim().is_empty() { return true }
  }

  false
}

// The reader takes a file for a stream if it's been partly read, as by a script's `read`, or is
// open for writing too. If the system won't say either, the input may be a pipe.
fn Input.is_from_file(self) -> Bool {
  @reader.size() is not none or (io.stat("/dev/stdin") catch _ { none })?.kind == :file
}
