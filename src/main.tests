// Starting the server. The other tests of the whole server are in scenes/, in a file for each
// subject.
import server/scenarios { start_command }
import ./messages
import ./scenes/helpers { receive, send, start_duel, with_flags, with_server }

test "the flags set the length of a duel, the turn rate and the resolution" with scenarios {
  with_flags("--turns 1 --turn-rate 5 --range-step 10 --bearing-step 90", () => {
    (ann, _) = start_duel()
    expect ann.contains("for 1 turn of") and ann.contains("turns up to 5 degrees")
    expect ann.contains("reads to 1.0 nm and 90 degrees")
    expect ["000", "090", "180", "270"].any(bearing => ann.contains(".0 nm, bearing {bearing}"))

    _ = send("ann", "hold\n")
    expect send("bob", "hold\n").contains("OVER The fog lifts.")
  })
}

test "a second server on the same address stops, and the first goes on" with scenarios {
  with_server(() => {
    second = start_command("--listen 127.0.0.1:8090")
    expect second.wait_for_exit(10s) == 1 and second.stdout() == ""
    expect receive("ann") == messages.welcome
  })
}
