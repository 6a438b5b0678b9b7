// These tests run the real main on a simulated network and clock. They check what several commands
// have in common, and each command's own tests are in commands/.
import codec
import server/scenarios { CommandResult, run_command, start_command }

with scenarios

pub fn with_server(scenario: fn()) {
  scenarios.run(main, settings: ["serve", "--listen", "127.0.0.1:8090"], scenario)
}

pub fn failure(message: Str) -> CommandResult {
  CommandResult { exit_code: 1, stderr: "{message}\n" }
}

test "an IPv4 address in IPv6 form is a bad option, however it's spelled" {
  with_server(() => {
    option = each("serve --listen", "probe --to")
    host = each("::ffff:127.0.0.1", "::FFFF:7f00:1", "0:0:0:0:0:ffff:127.0.0.1", "::ffff:0.0.0.0")
    run = start_command("{option} [{host}]:8620")
    expect run.wait_for_exit(60s) == 2 and run.stdout() == ""
    expect run.stderr().contains("give the plain IPv4 address")
  })
}

test "an address is refused just if it would make an IPv6 socket send IPv4 packets" (
  bytes: [u8; 4],
) {
  dotted = bytes.map(byte => "{byte}").join(".")
  digits = codec.hex(bytes)
  with_server(() => {
    expect run_command("probe --to {dotted}:9").exit_code == 1
    for ending in [dotted, "{digits[..4]}:{digits[4..]}"] {
      for prefix in ["::ffff:", "0000:0::0:FFFF:"] {
        expect run_command("probe --to [{prefix}{ending}]:9").exit_code == 2
        expect start_command("serve --listen [{prefix}{ending}]:9").wait_for_exit(1s) == 2
      }

      // These only look alike, and their packets are IPv6 ones.
      for prefix in ["64:ff9b::", "2001:db8::ffff:"] {
        expect run_command("probe --to [{prefix}{ending}]:9").exit_code == 1
      }
    }
  })
}

test "a journal that can't be trusted gets no figures" {
  command = each("report", "outages")
  with_server(() => {
    expect run_command(command) == failure("the journal has no probes")
    expect run_command(command, input: "probe 1 1 96 96\n\nprobe 2 2 96")
      == failure("error: line 3 isn't a probe or a reply")

    saved = run_command("probe --to 127.0.0.1:8090 --count 1").stdout
    other = run_command("probe --to 127.0.0.1:8090 --count 1").stdout
    expect run_command(command, input: saved + other)
      == failure("error: line 5 is a reply from another run")
    expect run_command("{command} missing.txt").exit_code == 1
  })
}

test "a journal's lines may end in CR LF, and its last needs no end, but has to be whole" {
  command = each("report", "outages")
  with_server(() => {
    saved = run_command("probe --to 127.0.0.1:8090 --count 3").stdout
    result = run_command(command, input: saved)
    expect saved.lines().size == 8 and result.exit_code == 0
    expect run_command(command, input: saved.replace("\n", "\r\n")) == result
    expect run_command(command, input: saved[..saved.size - 1]) == result
    expect run_command(command, input: saved[..saved.size - 3])
      == failure("error: line 8 isn't a probe or a reply")
  })
}
