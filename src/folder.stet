// The layout of an election's folder.
import io
import ./election { Election }

pub data Folder { top: Path }

pub fn Folder.inbox(self) -> Path { "{@top}/inbox" }
pub fn Folder.rulings(self) -> Path { "{@top}/rulings" }
pub fn Folder.rejected(self) -> Path { "{@top}/rejected" }
pub fn Folder.journal(self) -> Path { "{@top}/journal" }
pub fn Folder.snapshots(self) -> Path { "{@top}/snapshots" }
pub fn Folder.totals(self) -> Path { "{@top}/totals.csv" }
pub fn Folder.calls(self) -> Path { "{@top}/calls.csv" }
pub fn Folder.lock(self) -> Path { "{@top}/lock" }

pub fn Folder.read_election(self) -> Election {
  candidates = io.read_text("{@top}/candidates.csv")
  stations = io.read_text("{@top}/stations.csv")
  observers = io.read_text("{@top}/observers.csv")
  Election.read(candidates, stations, observers)
}
