// Scenes in which an importer empties a flat inbox while files are still arriving.
import json
import tasks
import server/scenarios { read_file, remove_file, set_disk_fault }
import ./history { History }
import ./helpers/dialog { say, send_until_end }
import ./helpers/framing { ack, eot }
import ./helpers/lab { paths_in, with_server }

with scenarios

// Its contents are all that tells it from the others.
data Upload { name: Text, contents: Text }

// Moves each file that has its history to the archive, where a name that came twice would lose one.
fn import_all(edit archive: Map<Text, Text>) {
  for path in paths_in("inbox") {
    history = "{path}.history.json"
    if not paths_in("inbox").has(history) or is_history(path) { continue }
    for taken in [path, history] {
      archive[taken] = read_file(taken) else panic("it was just listed")
      remove_file(taken)
    }
  }
}

// A file may have a history's name, so this goes by what it holds.
fn is_history(path: Str) -> Bool { read_file(path)?.starts_with("\{") else true }

// Sends each batch on a connection of its own, and returns the names of the files in the archive.
fn expect_all_archived(batches: [List<Upload>]) -> List<Text> {
  uploads = batches.flat_map(batch => batch)
  var archive = Map<Text, Text>()
  tasks.cancel_when_with(
    edit archive,
    () => tasks.each_index(batches.size, at => {
      expect say("{at}", "") == "C"
      for upload in batches[at] {
        expect send_until_end("{at}", upload.name, upload.contents, is_invited: true)
        expect say("{at}", eot, 7s) == "{ack}C"  // It may have to wait for a name.
      }
    }),
    lent => while tasks.sleep(20ms) is :woke { import_all(edit lent) },
  )

  import_all(edit archive)
  expect archive.size == 2 * uploads.size and paths_in("inbox").is_empty()
  uploads.map(upload => {
    [path] = archive.keys().filter(key => archive.get(key) == upload.contents)[..]
      else panic("{upload.contents} isn't in the archive once")
    report = archive.get("{path}.history.json") else panic("{path} has no history")
    history = json.decode<History>(report)
    expect history.name == upload.name and history.length == upload.contents.size
    path
  })
}

test "files of one name each get their own, though an importer frees it at once" {
  uploads = List.filled_by(4, at => Upload { name: "RUN{at}/DATA.CSV", contents: "{at}" })
  batches: List<List<Upload>> = each([uploads], uploads.map(upload => [upload]))
  with_server(["--flat-inbox"], () => {
    expect expect_all_archived(batches).all(path => path.ends_with("_DATA.CSV"))
  })
}

// With so few names, they often clash, and one is another's history's.
table Name  | text: Str {
  result    | "R"
  other     | "S"
  a_history | "R.history.json"
}

type Batch = List<Name> where it.size <= 3
type Batches = List<Batch> where it.size <= 8

test "no name is given twice, to a file or a history, whoever sends what" (
  plan: Batches,
  is_disk_slow: Bool,
) {
  // Each file has its own length, which shows whose a history is.
  batches = List.filled_by(plan.size, at => {
    List.filled_by(plan[at].size, place => Upload {
      name: plan[at][place].text,
      contents: "x".repeat(1 + 3 * at + place),
    })
  })

  with_server(["--flat-inbox"], () => {
    if is_disk_slow { set_disk_fault(:slow(150ms), optional: true) }
    _ = expect_all_archived(batches)
  })
}
