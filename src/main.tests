// Runs the real main on a simulated network and clock. These tests are of starting and stopping,
// and the rest are in scenarios/.
import server/scenarios { checkpoint, run_command, send_sigterm }
import ./scenarios/client { receive, send }
import ./scenarios/sample { with_server }

pub fn with_catalog(stars: [u8], scenario: fn()) {
  scenarios.run(
    main,
    settings: ["--listen", "127.0.0.1:8090", "--catalog", "stars.csv"],
    files: [("stars.csv", stars)],
    scenario,
  )
}

test "a shutdown doesn't wait for an idle client" with scenarios {
  with_server(() => {
    expect send("a", "solve dark 800 600\n").last() == "unsolved dark"
    since = checkpoint()
    send_sigterm()
    expect since.exit_codes() == [0]
    expect checkpoint().at - since.at < 1000
    expect receive("a") == ["bye the server is shutting down"]
  })
}

test "the server doesn't start with a bad catalog" with scenarios {
  scenarios.run(main, autostart: false, files: [("bad.csv", "name,ra,dec,mag\na,1,99,1\n")], () => {
    bad = run_command("--listen 127.0.0.1:8090 --catalog bad.csv")
    expect bad.exit_code == 1 and bad.stderr.contains("line 2: ra must be")
    expect run_command("--listen 127.0.0.1:8090 --catalog missing.csv").exit_code == 1
  })
}
