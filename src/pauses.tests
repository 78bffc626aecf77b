// Operators stop reading the real main's replies, as in a pager.
import server/scenarios { wait, write_bytes }
import ./harness { fill, with_server }

with scenarios

test "an operator who pauses in the reply to a resume still gets every dropped command" {
  with_server(() => {
    fill("argo", 100)
    start_of_reply = write_bytes("ann", "resume argo 100\n", 0s).bytes()
    wait(75s)
    lines = (start_of_reply + write_bytes("ann", "", 1s).bytes()).utf8_lossy().lines()
    expect lines.size == 101
    expect lines[100] == "100 dropped s100 {"v".repeat(4096)}"
  })
}
