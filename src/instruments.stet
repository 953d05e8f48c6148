// The operator's list of instruments. Each line has a name, an address to receive on, and perhaps
// one to send on.
import addr
import net
import settings
import system

const max_instruments = 32

const name_bytes = ascii_set_where(byte => byte is 'a'..='z' | '0'..='9' | '-')

// It names the instrument's folder.
pub type Name = Text where 1 <= it.size <= 32 and it.bytes.all(byte => name_bytes.has(byte))

// Where to listen.
pub data Address { host: net.Host, port: net.Port }

pub data Instrument { name: Name, receive: Address, send: Address? }

pub fn Address.of(given: net.Address) -> Address { Address { host: given.host, port: given.port } }

// Port 0 means any free port, so it's never the same one twice.
pub fn Address.repeats(self, other: Address) -> Bool {
  @port.number() != 0 and @port == other.port and plain_host(@host) == plain_host(other.host)
}

// Returns one spelling for each IP address or name.
fn plain_host(host: Str) -> Text {
  if host.is_empty() { return "0.0.0.0" }
  if addr.parse(host) is some(ip) { "{ip.unmapped()}" } else { host.lower_ascii() }
}

table Mistake      | reason: Literal {
  wrong_fields     | "a line has a name and one or two addresses"
  bad_name         | "a name is 1 to 32 lowercase letters, digits or hyphens"
  bad_address      | "an address is HOST:PORT"
  repeated_name    | "an earlier line has that name"
  repeated_address | "an address is given twice, counting --receive and --send"
  too_many         | "there are more than 32 instruments"
}

pub type BadList = empty | line(number: Int, mistake: Mistake)

BadList is Shown {
  fn text(self) -> LogLine {
    match self {
      :empty => "the list has no instruments"
      :line(number, mistake) => "line {number}: {mistake.reason}"
    }
  }
}

// Call this inside `settings.load`. `taken` has the addresses that the server's options gave.
pub fn parse(list: Str, take taken: List<Address>) -> List<Instrument> {
  var instruments = List<Instrument>()
  for index, line in list.lines() {
    fields = line.split_in(ascii_set(" \t")).filter(field => not field.is_empty())
    if fields.is_empty() or line.starts_with("#") { continue }

    {
      instrument = parse_line(fields, edit taken)
      if instruments.any(other => other.name == instrument.name) { fail Mistake.repeated_name }
      if instruments.size == max_instruments { fail Mistake.too_many }
      instruments.push(instrument)
    } catch Mistake(mistake) {
      fail BadList.line(index + 1, mistake)
    }
  }

  if instruments.is_empty() { fail BadList.empty }
  instruments
}

fn parse_line(fields: [Str], edit taken: List<Address>) -> Instrument {
  if fields.size is not 2 | 3 { fail Mistake.wrong_fields }
  Instrument {
    name: Name.of(fields[0]) else fail Mistake.bad_name,
    receive: reserve_address(fields[1], edit taken),
    send: if fields.get(2) is some(field) { reserve_address(field, edit taken) } else { none },
  }
}

fn reserve_address(field: Str, edit taken: List<Address>) -> Address {
  setting = system.Setting.read(field) else fail Mistake.bad_address
  (host, port) = settings.parse_address(setting) else fail Mistake.bad_address
  address = Address { host, port }
  if taken.any(other => other.repeats(address)) { fail Mistake.repeated_address }
  taken.push(address)
  address
}
