// The names of a switch's ports, which can be spelled in several ways.
import ./name_key { is_same_name }

type PortNumber = Int where 0 <= it <= 999

fn port_number(digits: Str) -> PortNumber? { PortNumber.of(try digits.parse_digits(10)) }

// "Gi1/0/1-3" stands for Gi1/0/1, Gi1/0/2 and Gi1/0/3.
pub fn expand_range(range: Str) -> List<Text>? {
  (start, end) = range.cut_last('-')
  if start.get(0)?.is_letter() != true { return none }
  if not start.bytes.all(byte => byte.is_letter() or byte.is_digit() or byte == '/') { return none }
  prefix_size = 1 + try start.bytes.find_last_where(byte => not byte.is_digit())
  first = try port_number(start[prefix_size..])
  last = if end is some(digits) { try port_number(digits) } else { first }
  if last < first { return none }
  List.filled_by(last - first + 1, offset => "{start[..prefix_size]}{first + offset}")
}

// The type and the numbers in a port's name, such as "Gi" and ["1", "0", "9"] for Gi1/0/9.
fn port_parts(name: Str) -> (Str, List<Str>) {
  at = name.bytes.find_where(byte => not byte.is_letter()) else panic("it ends in a number")
  (name[..at], name[at..].split('/').list())
}

// A switch lets a port's type be cut short, so Gi0/1 is also Gig0/1 and GigabitEthernet0/1.
fn is_same_type(start: Str, other: Str) -> Bool {
  size = min(start.size, other.size)
  is_same_name(start[..size], other[..size])
}

fn is_same_number(part: Str, other: Str) -> Bool {
  if part.to_int() is some(number) { other.to_int() == number } else { is_same_name(part, other) }
}

pub fn is_same_port(name: Str, other: Str) -> Bool {
  ((start, numbers), (other_start, other_numbers)) = (port_parts(name), port_parts(other))
  is_same_type(start, other_start)
    and numbers.size == other_numbers.size
    and every at, number in numbers { is_same_number(number, other_numbers[at]) }
}
