// A scene that many tests share: Kofi and Ama observe GA01, and each step waits until the worker
// has published what came of it.
import server/scenarios { HostProcess, wait }
import ../sample { ama, kofi }
import ./machine { confirm, drop_text, national, start_worker, totals, with_election }

pub const kofi_and_ama = "phone,name,station\n{kofi},Kofi,GA01\n{ama},Ama,GA01\n"

pub fn just_ga01(voters: Int) -> Text { "station,region,registered\nGA01,Greater Accra,{voters}\n" }

pub fn with_one_station(voters: Int = 500, scene: fn()) {
  with_election(just_ga01(voters), kofi_and_ama, scene)
}

// This worker's problems are overdue at once.
pub fn start_and_wait() -> HostProcess {
  worker = start_worker("--snapshot-every 1s --escalate-after 1ms")
  wait(7s)
  worker
}

// A text may take 3 s to be read and asked about, and 5 s more to be listed.
pub const time_to_list = 9s

pub fn report_and_wait(from: Str, figures: Str) {
  drop_text("text", from, "GA01 {figures}")
  wait(time_to_list)
}

pub fn confirm_and_wait(figures: Str) {
  confirm("GA01", figures)
  wait(7s)
}

pub fn expect_disputed(voters: Int) {
  expect totals("disputed voters_missing")[0] == "1|{voters}" and national() == "0|0|0|0"
}
