// The folder where commands leave their changes to the lists, since only the worker may write to
// the journal. Each change is a file that's named for its number, and stays until the journal has
// it. The file `last` has the latest number that was given out.
//
// A number is saved in `last` before its change is, so it's never given out twice. A command that's
// killed in between leaves a gap, which nothing fills later.
import bytes
import error
import file_changes
import io
import ./lists { Change }

pub type Changes { folder: Path }

pub fn Changes.at(folder: Path) -> Changes { Changes { folder } }

fn Changes.counter(self) -> Path { "{@folder}/last" }
fn Changes.file(self, number: Size) -> Path { "{@folder}/{number}" }

// Commands take turns. Each holds this from before it picks its number until its change is saved.
pub fn Changes.lock(self) -> io.Lock {
  io.make_folders(@folder)
  io.lock("{@folder}/")
}

// Returns once the change would survive a power failure.
pub fn Changes.save(self, change: Change) {
  io.save(@counter(), "{change.number}\n")
  io.save(@file(change.number), bytes.encode(change))
}

// Unlike `io.read`, this lets no other task run, so the office can use it in the middle of a step.
fn read_if_there(path: Path) -> List<u8>? {
  file = io.open(path) catch io.Error { reason: :missing, .. } { return none }
  file.read_exact(0, file.size()) else fail damaged(path)
}

fn damaged(path: Path) -> error.Error { error.other("{path.display()} is damaged") }

// Returns none if no number has been given out.
pub fn Changes.last_number(self) -> Size? {
  line = try read_if_there(@counter())
  number = line.trim().parse_digits(10) else fail damaged(@counter())
  Size.of(number) else fail damaged(@counter())
}

fn Changes.read(self, first: Size, last: Size) -> List<Change> {
  var found = List<Change>()
  for number in first..=last {
    encoded = read_if_there(@file(number)) else continue
    change = bytes.try_decode<Change>(encoded) else fail damaged(@file(number))
    if change.number != number { fail damaged(@file(number)) }
    found.push(change)
  }

  found
}

// The changes that were made after this one, in order.
pub fn Changes.after(self, number: Size) -> List<Change> {
  @read(number + 1, @last_number() else return [])
}

// Leaves out `last`, and the temporary files of saves that haven't finished.
fn Changes.numbers(self) -> List<Size> {
  names = io.list_names(@folder) catch io.Error { reason: :missing, .. } { return [] }
  names.filter_map(name => Size.of(try name.parse_digits(10)))
}

// All that are still here, in order. The journal may have some of them already.
pub fn Changes.all(self) -> List<Change> {
  numbers = @numbers()
  @read(numbers.min() else return [], numbers.max() else return [])
}

// The removals needn't be durable, since the ledger knows an old change by its number.
pub fn Changes.remove_through(self, last: Size) {
  for number in @numbers() {
    if number <= last { io.remove(@file(number), durable: false) }
  }
}

// Removes what was left by saves that were killed halfway.
pub fn Changes.remove_unfinished(self) {
  if io.exists(@folder) { _ = file_changes.remove_temps(@folder) }
}
