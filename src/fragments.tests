import fake_net
import system { FakeLog }

with fake_net
with Log = FakeLog.new()

test "a socket is set to send its packets whole, whatever the system has learned" {
  socket = net.listen_udp("127.0.0.1", 8620)
  forbid(socket)
  expect Datagrams.get_option(socket, :mtu_discover) is :ok(:number(3))
}

test "a socket warns just if the system refuses the option" {
  socket = net.listen_udp(net.any_host(each("", "0.0.0.0", "127.0.0.1", "::", "0::0", "::1")), 8620)
  is_refused = each(false, true)
  if is_refused { Datagrams.set_option.answer_next(:failed(:absent)) }
  forbid(socket)
  expect Log.lines.size == if is_refused { 1 } else { 0 }
}
