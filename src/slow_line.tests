// Scenes in which the server sends over a line that takes time to carry its bytes.
import server/scenarios { write_file }
import ./helpers/lab { errors_in, failures, histories, with_outbox }
import ./helpers/terminal { File, Line, Mishap, Terminal }

with scenarios

// Block 33 is its first long one.
fn sample() -> File {
  File { name: "run", contents: List.filled_by(7000, at => u8(at % 251)) }
}

// Expects the files to arrive exactly, and returns how many copies of packets that took.
fn download(take terminal: Terminal, line: Line, files: [File]) -> Int {
  for file in files { write_file("data/outbox/{file.name}", file.contents) }
  copies = terminal.download(line)
  expect terminal.files == files
  expect histories("sent").map(history => history.name) == files.map(file => file.name)
  expect failures().is_empty()
  copies
}

test "on a clean line no block is sent twice, however slow the line is" {
  with_outbox([], () => {
    copies = download(Terminal {}, Line { baud: each(600, 110, 300, 1200, 9600) }, [sample()])
    expect copies == 2 + 32 + 2 + 7 + 2  // headers, short, long and short blocks, and ends
    expect errors_in("sent").is_empty()
  })
}

test "copies that wait on a slow line are all answered before the next block is sent" {
  with_outbox([], () => {
    noise = Mishap.noise(0x15)
    mishaps: List<Mishap> = each(
      [noise],
      [noise, noise, :reply_lost],
      [noise, noise, :damaged, :noise('x')],
      [:damaged, :damaged, :damaged],
    )

    trouble = Map.of_pairs([(each(0, 1, 33), mishaps)])
    _ = download(Terminal {}, Line { baud: each(300, 600), trouble }, [sample()])
  })
}

test "an instrument that becomes slower than the server's timeout isn't left behind" {
  with_outbox([], () => {
    trouble = Map.of([5, 6, 7], at => (at, List.filled(2, Mishap.slow_reply)))
    _ = download(Terminal {}, Line { baud: 9600, trouble }, [sample()])
  })
}

test "when noise has a file's end sent twice, the second ACK isn't taken for the next header's" {
  with_outbox([], () => {
    files = ["one", "two"].map(name => File { name, contents: ['h', 'i'] })
    trouble = Map.of([2, 5], at => (at, List.filled(1, Mishap.noise(0x15))))
    line = Line { baud: each(110, 300, 9600), trouble }
    _ = download(Terminal { asks_for_end_twice: false }, line, files)
  })
}

table Speed | baud: Int {
  teletype  | 110
  acoustic  | 300
  slow      | 600
  usual     | 9600
  fast      | 115_200
}

// Where the first file's last blocks are, and so where the trouble begins.
table Reach         | short_blocks: Int | long_blocks: Int {
  first_blocks      | 0                 | 0
  first_long_blocks | 30                | 2
  wrap              | 32                | 226
}

// A reply that's late by any amount can't be told from the next packet's, so none is slow here.
type Mishaps = List<Mishap> where it.size <= 4 and not it.has(:slow_reply)
type Trouble = List<Mishaps> where it.size <= 12
type Lengths = List<u8> where 1 <= it.size <= 3

data Download {
  has_crc: Bool,
  asks_for_end_twice: Bool,
  speed: Speed,
  reach: Reach,
  lengths: Lengths,
  trouble: Trouble,
}

fn expect_download(plan: Download) {
  with_outbox([], () => {
    files = List.filled_by(plan.lengths.size, place => {
      long_size = if plan.has_crc { 1024 } else { 128 }
      lead = plan.reach.short_blocks * 128 + plan.reach.long_blocks * long_size
      length = Int(plan.lengths[place]) * 2 + if place == 0 { lead } else { 0 }
      File { name: "run{place}", contents: List.filled_by(length, at => u8((at + place) % 251)) }
    })

    var line = Line { baud: plan.speed.baud }
    first = max(plan.reach.short_blocks + plan.reach.long_blocks - 4, 0)
    for place, mishaps in plan.trouble { line.trouble[first + place] = mishaps }

    terminal = Terminal { has_crc: plan.has_crc, asks_for_end_twice: plan.asks_for_end_twice }
    _ = download(terminal, line, files)
  })
}

test "the server sends a batch exactly" (plan: Download) { expect_download(plan) }

// Generated noise is seldom a byte that means something.
fn telling_mishap() -> Mishap {
  each(
    Mishap.unharmed,
    :damaged,
    :reply_lost,
    :reply_garbled(each('C', 0x15, 0x18)),
    :noise(each('C', 0x15, 0x18)),
  )
}

test "the first header survives any three mishaps, with either checksum" {
  expect_download(Download {
    has_crc: each(true, false),
    asks_for_end_twice: true,
    speed: :acoustic,
    reach: :first_blocks,
    lengths: [1],
    trouble: [[telling_mishap(), telling_mishap(), telling_mishap()]],
  })
}

test "each later packet of a batch survives any two mishaps" {
  earlier = List.filled(each(1..=5), Mishaps([]))
  expect_download(Download {
    has_crc: each(true, false),
    asks_for_end_twice: each(true, false),
    speed: each(Speed.acoustic, :fast),
    reach: :first_blocks,
    lengths: [1, 0],
    trouble: earlier + [[telling_mishap(), telling_mishap()]],
  })
}
