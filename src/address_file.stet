// A file with an address on each line, as `submit` and the commands for the lists take.
import error
import io
import ./address { Address }

pub fn read(file: Path) -> List<Address> {
  var addresses = List<Address>()
  for index, line in io.read_text(file).lines() {
    if line.is_blank() { continue }
    addresses.push(
      Address.of(line.trim())
        else fail error.other("line {index + 1} of {file.display()} isn't an address: {line}")
    )
  }

  addresses
}
