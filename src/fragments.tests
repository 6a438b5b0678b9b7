import fake_net
import system { FakeLog }

with fake_net
with Log = FakeLog.new()

test "a socket is set to send its packets whole, whatever the system has learned" {
  socket = net.listen_udp("127.0.0.1", 8620)
  forbid(socket)
  expect Datagrams.get_option(socket, :mtu_discover) is :ok(:number(3))
}

test "a socket for both families warns that its IPv4 packets may be split" {
  forbid(net.listen_udp("::", 8620))
  expect Log.lines
    == ["on [::], this system may split large replies to IPv4 callers, which can hide a size limit"]
}
