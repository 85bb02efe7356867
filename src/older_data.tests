// The files in older_data/ are from the last build that saved a DisputeV1: its store, and the case
// files that it sent for its four disputes. Three of them name one original, and the fourth is
// that original's own. One of the three is still open, and was last saved before either order was
// corrected, and before the original was refunded or disputed.
import json
import server/scenarios { day, wait }
import ./main
import ./scenes { log_in, restart }

const first_file: [u8] = embed "older_data/state.0"
const second_file: [u8] = embed "older_data/state.1"
const case_files: [u8] = embed "older_data/case_files.jsonl"

test "older data gives the same case files, and its open case carries on" with scenarios {
  files = [("data/state.0", first_file), ("data/state.1", second_file)]
  settings = ["ADMIN_NAME=head", "ADMIN_PASSWORD=head password"]
  scenarios.run(main.main, settings: settings, files: files, () => {
    chief = log_in("head").client
    sent = case_files.utf8_lossy().lines().map(line => copy line)
    cases = sent.map(file => "/disputes/{json.parse(file).at("id").text()}")
    expect cases.size == 4 and cases.map(case => chief.get(case).body) == sent

    // The customer's turn is a year long. When it runs out, the case is saved in the new form.
    wait(day * 366)
    restart()
    later = log_in("head").client
    referred = sent[1]
      .replace(`"awaiting_customer"`, `"in_arbitration"`)
      .replace(json.parse(sent[1]).at("deadline").json(), "null")
    expect cases.map(case => later.get(case).body) == [sent[0], referred, sent[2], sent[3]]
  })
}
