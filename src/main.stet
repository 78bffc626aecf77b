// Keeps a queue of commands for each buoy. README.md describes the protocols.
import cli
import net
import semaphore
import system
import tasks
import server/listener
import server/state_machine
import ./access { Access }
import ./buoys
import ./frame
import ./operators
import ./queues { Engine }
import ./seats
import ./small_reads { SmallReads }
import ./turns

data Options is cli.Cli {
  buoys: net.Address,         // where buoys connect
  operators: net.Address,     // where operators connect
  operator_tokens: cli.File,  // the operators' names and tokens
  buoy_tokens: cli.File,      // the buoys' names and tokens
  data: cli.File,             // the folder that holds the queues
}

// Every change to a queue is made in that buoy's turn, while its permit is held.
claim before queues.execute(turn, _) inside turns.in_turn {
  last turns.Turns.handle(buoy, _) returned _ and buoy == turn.buoy
}

claim before queues.execute(_, _) inside semaphore.with_permit_from { true }

// A command is only written while that permit is still held, and if it's what the queue last gave.
claim before buoys.send(_, outgoing) inside semaphore.with_permit_from, buoys.send_last {
  if outgoing is :command(next) {
    last queues.execute returned :pulled(some(pulled)) and pulled.command() == next
  }
}

// Its deadline hadn't come when the clock was last read.
claim before buoys.send(_, outgoing) inside semaphore.with_permit_from, buoys.send_last {
  if outgoing is :command(_) {
    last queues.execute returned :pulled(some(pulled))
      and last Clock.now returned now
      and (if pulled.deadline is some(due) { now < due })
  }
}

// A buoy's connection is only served while it's counted toward that buoy's limit.
claim before queues.deliver(_, _, _) inside seats.while_seated { true }

// Only these two reach the queues, and each claims that its caller has signed in.
claim never uses queues.execute except [buoys.serve, operators.handle_connection]
claim never uses queues.view except [operators.handle_connection]

// There's no other way to change a queue, or to make a frame.
claim never uses Engine except [queues.execute, queues.view, queues.run]
claim never uses state_machine.execute except [queues.execute]

claim never uses state_machine.call_all except [
  state_machine.execute,
  state_machine.look_up,
  state_machine.run,
]

claim never uses semaphore.with_permit_from except [turns.in_turn]
claim never uses frame.encode except [buoys.send, buoys.send_goodbye]

// The exit code is 2 for a bad option, 3 if the data is in use, 4 if it's damaged, and 1 for any
// other failure.
pub fn main() {
  system.private_file_modes()  // so that this machine's other users can't read what it saves
  options = cli.read<Options>("buoy-queue")
  tokens = access.load(options.buoy_tokens.path(), options.operator_tokens.path())
  with Engine = state_machine.new(), Net = SmallReads {} {
    queues.run(options.data.path(), () => {
      _ = tasks.all(
        () => serve_buoys(options.buoys, tokens),
        () => serve_operators(options.operators, tokens),
      )
    })
  }
}

fn serve_buoys(address: net.Address, tokens: Access) {
  has_listened = listener.serve(
    address.host,
    address.port,
    buoys.options,
    port => Console.line("listening for buoys on {address.line_with_port(port)}"),
    connection => buoys.handle_connection(edit connection, tokens),
    buoys.send_goodbye,
  )
  if not has_listened { tasks.quit(1) }
}

fn serve_operators(address: net.Address, tokens: Access) {
  has_listened = listener.serve(
    address.host,
    address.port,
    operators.options,
    port => Console.line("listening for operators on {address.line_with_port(port)}"),
    connection => operators.handle_connection(edit connection, tokens),
    operators.send_goodbye,
  )
  if not has_listened { tasks.quit(1) }
}
