// Delivery straight into an inbox. No one rename can publish a file and its history there, so the
// history goes first.
part of folders

// The time in UTC, as in 20270107-075044.
fn time_stamp(at: Moment) -> Text {
  date = time.date(at)
  clock = time.time_of_day(at)
  "{date.year.zero_pad(4)}{date.month.zero_pad(2)}{date.day.zero_pad(2)}"
    + "-{clock.hour.zero_pad(2)}{clock.minute.zero_pad(2)}{clock.second.zero_pad(2)}"
}

expect time_stamp(Moment.from_ms(0)) == "19700101-000000"
expect time_stamp(Moment.from_ms(1_799_308_244_999)) == "20270107-075044"
expect time_stamp(Moment.from_ms(1_830_297_599_000)) == "20271231-235959"

fn Draft.move_into(self, inbox: Path) {
  delivered_as = "{time_stamp(Clock.now())}_{@name}"
  io.rename_new("{@folder}/{@name}.history.json", "{inbox}/{delivered_as}.history.json")
  io.rename_new("{@folder}/{@name}", "{inbox}/{delivered_as}")

  // The file has arrived whatever happens here, and the next start removes what's left.
  io.remove_tree(@folder, durable: false) catch e { Log.line("a draft wasn't removed: {e}") }
}
