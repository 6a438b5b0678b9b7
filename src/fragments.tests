import fake_net

test "a socket is set to send its packets whole, whatever the system has learned" with fake_net {
  socket = net.listen_udp("127.0.0.1", 8620)
  forbid(socket)
  expect Datagrams.get_option(socket, :mtu_discover) is :ok(:number(3))
}
