// A packet that's split to fit the path would hide the path's size limit.
import net
import sockets { Datagrams }

// Linux's IP_PMTUDISC_PROBE sets "don't fragment", and ignores what the system has learned of the
// path, so that every packet really tries it.
const probe_path_mtu = 3

pub fn forbid(socket: net.Socket) {
  if Datagrams.set_option(socket, :mtu_discover, :number(probe_path_mtu)) is not :done {
    Log.line("this system may split large packets, which can hide a size limit")
  } else if Datagrams.local_address(socket)?.endpoint()?.address is some(:v6(0, 0)) {
    // This socket serves both families, and the option only covers IPv6.
    Log.line(
      "on [::], this system may split large replies to IPv4 callers, which can hide a size limit"
    )
  }
}
