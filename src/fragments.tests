import fake_net
import system { FakeLog }
import tasks

with fake_net
with Log = FakeLog.new()

test "a socket is set to send its packets whole, whatever the system has learned" {
  socket = net.listen_udp("127.0.0.1", 8620)
  forbid(socket)
  expect Datagrams.get_option(socket, :mtu_discover) is :ok(:number(3))
}

test "a socket for both families warns that its IPv4 packets may be split" {
  forbid(net.listen_udp("::", 8620))
  expect Log.lines
    == ["on [::], this system may split large replies to IPv4 callers, which can hide a size limit"]
}

// The option only covers the socket's own family.
test "a socket warns just if it has callers that the option doesn't cover" {
  host = net.any_host(each("", "0.0.0.0", "127.0.0.1", "::", "0::0", "::1"))
  socket = net.listen_udp(host, 8620)
  is_refused = each(false, true)
  if is_refused { Datagrams.set_option.answer_next(:failed(:absent)) }
  forbid(socket)

  :ok(caller) = Udp.connect("127.0.0.1", 8620) else panic("the network is up")
  _ = Udp.write(caller, "x")
  var datagram = List<u8>()
  hears_ipv4 = tasks.limit_waits(1s, () => Udp.receive(socket, edit datagram, 1)) is :ok(_, _)
  is_ipv6 = host.contains(":")
  expect Log.lines.size == if is_refused or (is_ipv6 and hears_ipv4) { 1 } else { 0 }
}
