// Uploads a move that leaves out the most domains that it may, with 600 aliases each.
import ./leaving_out

fn main() { leaving_out.upload_without(domains: 1_000, aliases: 600) }
