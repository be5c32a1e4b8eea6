// All that a user chooses about a run, apart from its problem and when to stop it.
import ./station { HoldLimit }

// Every pair of workers has its own counts, so memory grows with the square of this.
pub type WorkerCount = Int where 1 <= it <= 1000
pub type Delay = u32 where it >= 1
pub type Timeout = u32 where it >= 1

// If every packet were lost, no run could end.
pub type LossPercent = Int where 0 <= it <= 99
pub type Percent = Int where 0 <= it <= 100

// The worker does nothing and receives nothing from tick `from`, and is back at tick `until`.
pub data Outage { worker: Size, from: Int, until: Int }

pub data Conditions {
  workers: WorkerCount,
  seed: u64 = 1,
  loss: LossPercent = 0,
  duplicates: Percent = 0,
  max_delay: Delay = 1,
  outages: List<Outage> = [],
  timeout: Timeout? = none,  // for the first token
  hold_limit: HoldLimit? = none,
}

pub fn Conditions.is_down(self, worker: Size, tick: Int) -> Bool {
  @outages.any(outage => outage.worker == worker and outage.from <= tick < outage.until)
}
