# Notes

## Open questions about the spec
- **Should a caller be able to test a return path with packets larger than it can send?** The spec
  asks for padding that varies in each direction, and also that a reply is never larger than its
  request. The second wins: an order for a larger reply is cut to the size of the probe. So a size
  limit on the way back can only be found if it's below the limit on the way out.
- **Must one session go around the numbers more than once?** A second lap's probe couldn't be told
  from a duplicate of the first lap's. So a session may start at any 32-bit number and wrap through
  zero, but it covers 2^31 numbers from its first (24 days at 1,000 probes a second). Later ones get
  no reply, and the caller has to start a new session.
- **How late is lost?** A gap in the map proves nothing while the probe could still turn up. So the
  server ignores a probe once it has seen a number 64 or more ahead of it, and only then does the
  gap count as a loss on the way out.

## Rules that must always hold
1. A reply is never larger than its request, and goes only to the sender, once.
2. Duplicate probes never inflate the received count, even when the numbers wrap around.
3. The map tells the truth: it marks the probes that were counted, and no others.
4. A loss is assigned to one direction only when a later reply proves it.
5. No datagram can crash the server, and no caller can change another's count.
