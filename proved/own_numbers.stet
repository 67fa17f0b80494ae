// Proves how a call's routing number is matched with a switch's own.

import ../portability { Call, OwnNumbers, leads_nowhere }

// A call is home just when it carries one of the numbers that the switch named.
pub proof fn home_means_named(call: Call, named: [Text]) {
  claim call.is_home(OwnNumbers.of(named)) == is_named(call.routing_number, named)

  prove every own in named { own.trim_chars(" ").bytes == unpadded(own.bytes) } by {
    trimming_unpads(own.bytes)
  }

  if call.routing_number is some(number) { trimming_unpads(number.bytes) }
}

proof fn trimming_unpads(number: [u8]) {
  claim number.trim_chars(" ") == unpadded(number)
  claim unpadded(number).is_empty() == every byte in number { byte == ' ' }

  if number.last() == ' ' {
    trimming_unpads(number[..number.size - 1])
  } else if number.first() == ' ' {
    trimming_unpads(number[1..])
  }
}

pub spec fn is_named(routing_number: Text?, named: [Text]) -> Bool {
  routing_number is some(number)
    and not leads_nowhere(number)
    and any own in named { unpadded(own.bytes) == unpadded(number.bytes) }
}

pub spec fn unpadded(number: [u8]) -> [u8] {
  if number.last() == ' ' { return unpadded(number[..number.size - 1]) }
  if number.first() == ' ' { return unpadded(number[1..]) }
  number
}
