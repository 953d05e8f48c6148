// lockstep --receive HOST:PORT [--send HOST:PORT] [--data FOLDER] [--short-blocks]
//
// Exchanges batches of files with old instruments, by YMODEM over TCP.

import cli
import net
import system
import tasks
import server/listener { Connection }
import ./folders { Draft, Folders }
import ./receiving
import ./sending

// Only these change the disk, and only `receive_file`, with its claims, publishes a file.
claim never uses files except [
  files.read,
  folders.open,
  Folders.begin_draft,
  Draft.add,
  Draft.publish,
  Folders.discard,
  Folders.record_failure,
  Folders.record_sent,
]

claim never uses Draft.publish except [receiving.receive_file]

data Options is cli.Cli {
  receive: net.Address,  // where instruments connect to send files
  send: net.Address?,    // where instruments connect to get the outbox
  data: cli.File?,       // the folder for files and their histories (data by default)
  short_blocks: Bool,    // send data only in blocks of 128 bytes
}

const listener_options: listener.Options = listener.Options {
  shutdown_timeout: 4s,
  files_per_connection: 3,           // a file, its history and their folder
  memory_per_connection: 256 << 10,  // for writing out the longest history
  limits: tasks.Limits { cpu: :per_slice(10s) },
}

fn serve(
  purpose: Literal,
  address: net.Address,
  handle: concurrent fn(edit Connection) fails listener.EndReason,
) {
  has_listened = listener.serve(
    address.host,
    address.port,
    listener_options,
    port => Console.line("{purpose} on {address.line_with_port(port)}"),
    handle,
    (_, _) => {},
  )
  if not has_listened { tasks.quit(1) }
}

// The exit code is 2 for a bad option, and 1 for any other failure.
fn main() {
  system.private_file_modes()  // so that this machine's other users can't read what it saves
  options = cli.read<Options>("lockstep")
  data = folders.open(options.data?.path() else "data")
  _ = tasks.all(
    () => serve("receiving", options.receive, peer => receiving.receive_batch(edit peer, data)),
    () => if options.send is some(address) {
      serve("sending", address, peer => sending.send_batch(edit peer, data, options.short_blocks))
    },
  )
}
