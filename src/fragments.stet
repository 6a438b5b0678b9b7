// A packet that's split to fit the path would hide the path's size limit.
import addr { Addr }
import net
import sockets { Datagrams }

// Linux's IP_PMTUDISC_PROBE sets "don't fragment", and ignores what the system has learned of the
// path, so that every packet really tries it.
const probe_path_mtu = 3

pub fn forbid(socket: net.Socket) {
  if Datagrams.set_option(socket, :mtu_discover, :number(probe_path_mtu)) is not :done {
    Log.line("this system may split large packets, which can hide a size limit")
  }
}

// Whether `forbid` applies to what a socket at `own` sends to this caller. One on [::] also hears
// IPv4 callers, but Linux keeps the option apart for each family.
pub fn can_send_whole(own: Addr, caller: net.Peer) -> Bool {
  own is :v4(_) or caller.endpoint()?.address is some(:v6(_, _))
}

// Whether a host is an IPv4 address in IPv6 form, such as ::ffff:127.0.0.1. Its socket would be an
// IPv6 one that sends IPv4 packets, to which `forbid` doesn't apply.
pub fn is_ipv4_mapped(host: Str) -> Bool {
  addr.parse_with_zone(host) is some((address, _)) and address.unmapped() != address
}
