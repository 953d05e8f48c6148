fn file(name: Str, length: FileSize) -> Announcement {
  :file(Header { name: copy name.bytes, length })
}

test parse {
  "run.dat\01234\0\0"                  => file("run.dat", 1234)
  "run.dat\01234 13570341320 100644\0" => file("run.dat", 1234)
  "empty\00\0"                         => file("empty", 0)
  "\0\0\0"                             => :end_of_batch
  "\00 0 0\0"                          => :end_of_batch
}

test "a length that's missing or isn't a whole number is no length" {
  fields = each("", "\0", "\0\0", "\0-1\0", "\012x\0", "\012")
  expect parse("a{fields}") == :no_length(['a'])
}

test "a length over 1 GiB is too large, and is kept if it's known exactly" {
  expect parse("a\01073741824\0") == file("a", 1 << 30)
  expect parse("a\01073741825\0") == :too_large(['a'], (1 << 30) + 1)
  expect parse("a\099999999999999999999\0") == :too_large(['a'], none)
  expect parse("a\0" + "9".repeat(126)) == :too_large(['a'], none)
  expect parse("a\01073741825") == :too_large(['a'], none)
}

test "a name is made safe" {
  for (name, safe) in [
    ("RUN 1.DAT", "RUN 1.DAT"),
    ("../../etc/passwd", "passwd"),
    (`C:\DATA\RUN.DAT`, "RUN.DAT"),
    ("A:RUN.DAT", "RUN.DAT"),
    ("..", "_."),
    ("logs/", "_"),
    ("a\nbé", "a_b__"),
  ] {
    expect safe_name(name) == safe
  }

  expect safe_name("n".repeat(900)) == "n".repeat(200)
}

test "a header reads back, in a long block if it needs one" (length: Size) {
  for (name, size) in [("run.dat", 128), ("n".repeat(255)[..], 1024)] {
    data = write(name, length) else panic("it fits")
    expect data.size == size
    expect parse(data)
      == if FileSize.of(length) is some(allowed) {
        file(name, allowed)
      } else {
        :too_large(copy name.bytes, if length < Size.largest() { length } else { none })
      }
  }
}
