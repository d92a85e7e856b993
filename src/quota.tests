import tasks

fn spend_all(address: Str) -> Bool {
  spend(64, addr.parse(address) else panic("{address} isn't an address"), 128 * 1024)
}

test "each IPv4 address and each IPv6 network has a quota of its own" {
  expect spend_all("192.0.2.1") and spend_all("192.0.2.2")
  expect not spend_all("::ffff:192.0.2.1")
  expect spend_all("2001:db8:0:1::1") and spend_all("2001:db8:0:2::1")
  expect not spend_all("2001:db8:0:1::2")
}

test "an address gets its quota back each second, and can save up only two seconds' worth" {
  address = addr.parse("192.0.2.1") else panic("that's an address")
  expect spend(64, address, 128 * 1024)
  for (pause, kib) in [(1s, 64), (500ms, 32), (1h, 128)] {
    _ = tasks.sleep(pause)
    expect spend(64, address, kib * 1024)
    expect not spend(64, address, 1)
  }
}
