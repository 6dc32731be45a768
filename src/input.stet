// The integers that a program reads, which are separated by any whitespace.
import big
import io

pub data NotAnInteger { line_number: Int }

pub NotAnInteger is Shown {
  fn text(self) -> Text {
    "line {@line_number} of the input has something that isn't an integer"
  }
}

pub type Input { reader: io.Reader, line_number: Int = 0, waiting: Deque<Text> = Deque() }

pub fn Input.new(take reader: io.Reader) -> Input { Input { reader } }

// Returns none at the end. It only reads a line when it needs one, so the numbers can be typed.
pub fn Input.next_integer(edit self) -> big.Integer? {
  loop {
    if @waiting.pop_front() is some(word) {
      return big.Integer.parse_decimal(word, max_digits: word.size)
        else fail NotAnInteger { line_number: @line_number }
    }

    line = try @reader.read_line()
    @line_number += 1
    for word in line.words() { @waiting.push_back(word.utf8_lossy()) }
  }
}
