// Uploads a move that leaves out thirty domains with 20,000 aliases each.
import ./leaving_out

fn main() { leaving_out.upload_without(domains: 30, aliases: 20_000) }
