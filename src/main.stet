// The command line. The exit code is 2 for a bad option, and 1 for any other failure.
import cli
import net
import ./fragments
import ./outage_listing
import ./periods { Period }
import ./prober
import ./report
import ./server

// The server's claims about what it sends cover every reply.
claim never uses Udp.reply except [server.answer_probes]

// Finds out in which direction a network path loses, delays or reorders UDP packets.
type Action =
  | serve(Serve)  // answer probes
  | probe(prober.Options)  // send probes, and print a journal of them and their replies
  | report(journal: cli.File?, Period)  // print the figures for a journal, or for standard input
  | outages(journal: cli.File?, Listing)  // list the outages in a journal, or in standard input

Action is cli.Cli

data Serve {
  listen: net.Address,  // where probes are sent
}
  where not fragments.is_ipv4_mapped(listen.host),
    "--listen has an IPv4 address in IPv6 form, so give the plain IPv4 address"

data Listing {
  min: prober.Pause = 1s,  // the shortest outage to list
}

Listing is cli.Cli { min as "--min TIME" }

fn main() -> u8 {
  action = cli.read<Action>("reflector") catch e { return cli.report(e) }
  match action {
    :serve(options) => server.run(options.listen)
    :probe(options) => prober.run(options)
    :report(journal, period) => report.print(journal?.path(), period)
    :outages(journal, listing) => outage_listing.print(journal?.path(), listing.min)
  }
}
