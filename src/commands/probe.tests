// These tests run `probe` through the real main.
import server/scenarios { run_command, start_command, wait }
import /src/journal
import /src/main { with_server }

with scenarios

test "a run that's given only --to sends 100 small probes, between its opening and closing ones" {
  with_server(() => {
    run = run_command("probe --to 127.0.0.1:8090")
    expect run.exit_code == 0 and run.stdout.lines().size == 202

    saved = journal.of_text(run.stdout)
    sent = saved.departures.map(departure => departure.probe)
    expect sent.map(probe => probe.number) == List.filled_by(100, index => u32(index + 1))
    expect sent.all(probe => probe.size == 96 and probe.reply_size == 96)
    expect saved.replies.first()?.reply.number == 0
    expect saved.replies.last() is some(last)
      and last.reply.number == 164
      and last.reply.receipt.received == 102
  })
}

test "a run sends its sizes in turn at a steady pace, and saves every reply" {
  with_server(() => {
    run = run_command(
      "probe --to 127.0.0.1:8090 --count 3 --size 500:100 --size 300 --first 4294967294"
    )
    expect run.exit_code == 0 and run.stderr == ""

    saved = journal.of_text(run.stdout)
    sent = saved.departures.map(departure => departure.probe)
    expect sent.map(probe => (probe.number, Int(probe.size)))
      == [(0xffff_ffff, 500), (0, 300), (1, 500)]
    expect sent[2].at - sent[0].at == 40ms

    // The first and last replies open and close the run.
    expect saved.replies.map(each => (each.reply.number, Int(each.size)))
      == [(0xffff_fffe, 96), (0xffff_ffff, 100), (0, 300), (1, 100), (65, 96)]
  })
}

test "a run needn't pause between probes, or after them" {
  with_server(() => {
    run = run_command("probe --to 127.0.0.1:8090 --count 3 --interval 0s --wait 0s")
    expect run.exit_code == 0 and journal.of_text(run.stdout).replies.size == 5
  })
}

test "a ready reader gets each line at once, and a closed pipe ends the run quietly" {
  with_server(() => {
    run = start_command("probe --to 127.0.0.1:8090 --interval 1s")
    wait(1500ms)
    saved = journal.of_text(run.stdout())
    expect saved.was_sent == [true, true] and saved.replies.size == 3
    run.close_output()
    expect run.wait_for_exit(1s) == 141 and run.stderr() == ""
  })
}

test "a run fails if nothing answers" {
  with_server(() => {
    run = run_command("probe --to 127.0.0.1:9")
    expect run.exit_code == 1 and run.stdout == "" and run.stderr == "the reflector didn't answer\n"
  })
}

test "a run's options are checked" {
  with_server(() => {
    option = each("--size 95", "--size 200:201", "--size 65536", "--count 0", "--interval=-1s")
    expect run_command("probe --to 127.0.0.1:8090 {option}").exit_code == 2
  })
}

test "if the reflector stops partway through, the losses after that aren't assigned" {
  with_server(() => {
    reflector = start_command("serve --listen 127.0.0.1:8091")
    wait(1s)
    run = start_command("probe --to 127.0.0.1:8091 --count 10 --interval 1s")
    wait(3500ms)
    reflector.signal(:term)
    expect run.wait_for_exit(60s) == 0
    expect run.stderr()
      == "the reflector has stopped answering, so the last losses can't be assigned\n"

    figures = run_command("report", input: run.stdout()).stdout
    expect figures.contains("answered                   4  40.00%")
    expect figures.contains("lost, direction unproved   6  60.00%")
  })
}
