// The machines of the largest moves and catch-ups. Websites go from network 0 to network 1, and
// mail from 2 to 3.
import web
import ./built_server { Change, Move, Record, register, status_of }

pub const ttl = 2

pub fn machine(network: Int, number: Int) -> Text { "10.{network}.{number / 256}.{number % 256}" }

// Moves the first `count` machines of a network to the next network.
pub fn upload(api: web.Client, network: Int, count: Size) -> Move {
  changes =
    List.filled_by(count, i => Change { from: machine(network, i), to: machine(network + 1, i) })
  built_server.upload(api, changes)
}

// About the most bytes that a move may have, in records that are full of addresses.
pub fn add_mail_policies(api: web.Client, customer: Str) {
  policy = "v=spf1 " + List.filled_by(500, i => "ip4:{machine(2, i)}").join(" ")
  for domain in ["mail1.de", "mail2.de"] {
    records =
      List.filled_by(130, i => Record { name: "{i}.{domain}", type: "TXT", ttl, values: [policy] })
    register(api, customer, domain, records)
  }
}

pub fn require_moved(api: web.Client) {
  statuses = List.filled_by(4, network => status_of(api, machine(network, 499)))
  if statuses != ["free", "in_use", "free", "in_use"] { panic("the addresses are {statuses}") }
}
