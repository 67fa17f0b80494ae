// What the tests in this folder share. They all write `import portability`, so they can use only
// what an importer can reach.
import portability { Call, Decision, Listing, OwnNumbers, Place, Plan, Reason, north_america }

pub const number = "2125550123"
pub const routing_number = "6465550000"

// What a switch's tables may say of a number in an open block.
pub const elsewhere = Listing { is_block_open: true, is_served_here: false }
pub const served = Listing { is_block_open: true, is_served_here: true }
pub const reserved = Listing { ..elsewhere, is_reserved_here: true }
pub const tables_down: Listing? = none

pub fn each_listing() -> Listing {
  Listing {
    is_block_open: each(false, true),
    is_served_here: each(false, true),
    is_moving: each(false, true),
  }
}

// None of these has `routing_number`, so a call that carries it isn't home.
pub fn each_own_numbers() -> List<Text> { each<List<Text>>([], ["3125550000"]) }

pub const queried = Decision { action: :query(number), reason: :responsible_for_query }
pub const arrived = Decision { action: :deliver(number), reason: :arrived }

pub fn as_dialed(reason: Reason) -> Decision { Decision { action: :route_as_dialed, reason } }

// A call that an earlier switch has queried, and that carries the registry's answer.
pub fn ported(dialed: Str = number, answer: Str = routing_number) -> Call {
  Call { dialed, routing_number: answer, is_translated: true }
}

// The lookup goes through a port, so that a test can count its calls.
pub port Tables {
  look_up(dialed: Str) readonly -> Listing fails TablesDown
}

pub data TablesDown { detail: Text = "" }

type FakeTables { dialed: Text, listing: Listing? }

FakeTables is Tables {
  fn look_up(self, dialed: Str) -> Listing fails TablesDown {
    expect dialed == @dialed
    @listing else fail TablesDown {}
  }
}

// Decides at a switch that names `own` as its routing numbers, and whose tables give `listing` for
// the dialed number. The test fails if they're asked about any other.
pub fn decide(
  call: Call,
  place: Place = :next_to_last,
  listing: Listing? = elsewhere,
  own: [Text] = [],
  plan: Plan = north_america,
) -> Decision {
  with Tables = FakeTables { dialed: call.dialed, listing } {
    portability.decide(call, place, plan, dialed => Tables.look_up(dialed), OwnNumbers.of(own))
  }
}
