fn spend_all(address: Str) -> Bool {
  spend(64, addr.parse(address) else panic("{address} isn't an address"), 128 * 1024)
}

test "each IPv4 address and each IPv6 network has a quota of its own" {
  expect spend_all("192.0.2.1") and spend_all("192.0.2.2")
  expect not spend_all("::ffff:192.0.2.1")
  expect spend_all("2001:db8:0:1::1") and spend_all("2001:db8:0:2::1")
  expect not spend_all("2001:db8:0:1::2")
}
