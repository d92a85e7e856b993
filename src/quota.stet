// Limits the traffic of each address. A sender's address can be forged, and a reply is larger than
// its request, so without this the server could be used to flood someone else.
import addr
import server/rate

// In KiB a second. Two seconds' worth can be saved up, which is always enough for the largest
// reply.
pub type Quota = Int where 64 <= it <= 1_000_000

// Returns false, and spends nothing, if the address hasn't that many bytes left.
pub fn spend(quota: Quota, address: addr.Addr, bytes: Size) -> Bool {
  limit = rate.Rate { name: "traffic", n: quota * 1024, burst: 2 * quota * 1024 }
  rate.spend(limit, "{site_of(address)}", bytes)
}

// One IPv6 network has 2^64 addresses, which would otherwise each have a quota.
fn site_of(address: addr.Addr) -> addr.Addr {
  match address.unmapped() {
    :v4(bits) => :v4(bits)
    :v6(network, _) => :v6(network, 0)
  }
}
