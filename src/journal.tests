pub fn of_entries(entries: [Entry]) -> Journal {
  var run = Journal()
  for entry in entries {
    run.add(entry) catch _ { panic("the entries are of one run") }
  }

  run
}

pub fn of_text(text: Str) -> Journal {
  of_entries(text.lines().map(line => parse_line(line) else panic("a line can't be read")))
}

test "an entry reads back as it was written" (entry: Entry) {
  expect parse_line(entry.line()) == entry
}

test "a line that's cut short or out of range is refused" {
  expect parse_line("probe 5 4294967295 200 96") is not none
  expect parse_line(
    each(
      "probe 5 1 200",
      "probe 5 4294967296 200 96",
      "probe 5 1 200 95",
      "probe 5 1 200 201",
      "probe 9223372036854775807 1 200 96",
      "reply 5 96 0 4e504131",
      "other 5 1 200 96",
    )
  ) is none
}

test "a journal holds one run" (probe: Sent, heard: Heard) {
  var run = Journal()
  run.add(:sent(probe))
  expect run.add(:sent(probe)) fails :repeated_number

  run.add(:heard(heard))
  reply = Reply { ..heard.reply, session: heard.reply.session +% 1 }
  expect run.add(:heard(Heard { ..heard, reply })) fails :other_session
}
