// lockstep [--instruments FILE] [--receive HOST:PORT] [--send HOST:PORT] [--data FOLDER]
//          [--short-blocks] [--flat-inbox]
//
// Exchanges batches of files with old instruments, by YMODEM over TCP.

import cli
import net
import settings
import system
import tasks
import server/listener { Connection }
import ./folders { Draft, Folders, InboxLayout }
import ./given_names { GivenNames }
import ./instruments { Address, Instrument }
import ./receiving
import ./sending
import ./turns { Turns }

// Only these change the disk, and only `receive_file`, with its claims, publishes a file.
claim never uses files except [
  files.read,
  folders.open,
  Folders.open_instrument,
  Folders.begin_draft,
  Draft.add,
  Draft.publish,
  Folders.discard,
  Folders.record_failure,
  Folders.record_sent,
  Folders.move_to_sent,
]

claim never uses Draft.publish except [receiving.receive_file]

data Options is cli.Cli {
  instruments: cli.File?,  // the list of instruments that have their own ports and folders
  receive: net.Address?,   // where instruments connect to send files
  send: net.Address?,      // where instruments connect to get the outbox
  data: cli.File?,         // the folder for files and their histories (data by default)
  short_blocks: Bool,      // send data only in blocks of 128 bytes
  flat_inbox: Bool,        // deliver files straight into the inbox, named by their time
} where receive is not none or instruments is not none, "--receive or --instruments is needed"

const listener_options: listener.Options = listener.Options {
  shutdown_timeout: 4s,
  files_per_connection: 4,           // a file, the one before it, a history and its folder
  memory_per_connection: 256 << 10,  // for writing out the longest history
  limits: tasks.Limits { cpu: :per_slice(10s) },
}

fn ready_line(purpose: LogLine, host: Str, port: Int) -> LogLine {
  if host.is_empty() { return "{purpose} on :{port}" }
  if host.has(':') { "{purpose} on [{host}]:{port}" } else { "{purpose} on {host}:{port}" }
}

fn serve(
  purpose: LogLine,
  address: Address,
  handle: concurrent fn(edit Connection) fails listener.EndReason,
) {
  has_listened = listener.serve(
    address.host,
    address.port,
    listener_options,
    port => Console.line(ready_line(purpose, address.host, port)),
    handle,
    (_, _) => {},
  )
  if not has_listened { tasks.quit(1) }
}

// Serves the ports that lead to one set of folders.
fn serve_folders(folders: Folders, receive: Address?, send: Address?, is_short_only: Bool) {
  whose: LogLine = if folders.instrument is some(name) { " for {name}" } else { "" }
  _ = tasks.all(
    () => if receive is some(address) {
      serve("receiving{whose}", address, peer => receiving.receive_batch(edit peer, folders))
    },
    () => if send is some(address) {
      with Turns = turns.Waitlist() {
        serve(
          "sending{whose}",
          address,
          peer => sending.serve_receiver(edit peer, folders, is_short_only),
        )
      }
    },
  )
}

// What's read inside `settings.load` is the operator's word, so it may name ports to listen on.
fn read_instruments() -> List<Instrument> {
  settings.load(() => {
    options = cli.given<Options>()
    file = options.instruments else return []
    taken = [options.receive, options.send].filter_map(given => given.map(Address.of))
    if taken is [receive, send] and receive.repeats(send) {
      fail cli.invalid("lockstep", "--receive and --send have the same address")
    }

    instruments.parse(
      settings.read_file(file.path()).utf8_lossy(),
      taken,
    ) catch instruments.BadList(reason) {
      fail settings.invalid("--instruments", "{reason}")
    }
  })
}

// The exit code is 2 for a bad option or a bad list, and 1 for any other failure.
fn main() {
  system.private_file_modes()  // so that this machine's other users can't read what it saves
  options = cli.read<Options>("lockstep")
  named = read_instruments()
  layout: InboxLayout = if options.flat_inbox { :flat } else { :own_folders }
  top_folders = folders.open(options.data?.path() else "data", layout)
  own_folders = named.map(instrument => top_folders.open_instrument(instrument.name))
  (receive, send) = (options.receive.map(Address.of), options.send.map(Address.of))
  with GivenNames = given_names.Register() {
    _ = tasks.all(
      () => serve_folders(top_folders, receive, send, options.short_blocks),
      () => tasks.each_index(named.size, at => {
        serve_folders(own_folders[at], named[at].receive, named[at].send, options.short_blocks)
      }),
    )
  }
}
