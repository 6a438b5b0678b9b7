test "a probe reads back as it was written" (probe: Probe, size: DatagramSize) {
  expect decode_probe(probe.encode(size)) == probe
  expect decode_reply(probe.encode(size)) is none
}

test "a reply reads back as it was written" (reply: Reply, size: DatagramSize) {
  expect decode_reply(reply.encode(size)) == reply
  expect decode_probe(reply.encode(size)) is none
}
