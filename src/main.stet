// The command line of `tally`.
import cli
import io
import sockets
import system
import ./calls
import ./clerk { Refused }
import ./election { BadRoster }
import ./folder { DamagedFile, Folder }
import ./gateway { Gateway }
import ./holds { HeldByOther, Request }
import ./journal { Damaged, Replaced }
import ./query { Timing }
import ./rulings { BadRuling }
import ./tally { Tally }
import ./worker { AlreadyRunning }

// Counts the results that election observers send by text.
type Command =
  | run(folder: cli.File, Run)                                       // work until stopped
  | hand_out(folder: cli.File, Take)                                 // get a station to call
  | release(folder: cli.File, station: Text, Release)                // give a station back
  | confirm(folder: cli.File, station: Text, figures: Text, Signed)  // set a station's figures
  | exclude(folder: cli.File, station: Text, Signed)                 // leave a station out

data Run {
  snapshot_every: Wait = 1m,   // the time between snapshots
  text_gap: Wait = 2s,         // the least time between outgoing texts
  part_wait: Wait = 3m,        // how long to wait for a report's other parts before asking
  escalate_after: Wait = 30m,  // how long a problem may stay open before the clerks get it
  reports_due: Moment?,        // when the clerks start to call the silent stations
}

data Take {
  clerk: Words,      // who will make the call
  region: Text?,     // choose only from this region
  hold: Wait = 10m,  // how long the station is hers
}

data Release {
  clerk: Words,             // who holds the station
  note: Words,              // what the next clerk should know
  again_after: Wait = 15m,  // how long the station rests
}

data Signed {
  clerk: Words,  // who made the call, for the journal
}

type Words = Text where not it.is_blank(), "can't be blank"
type Wait = Duration where it > 0s, "must be more than 0s"

Command is cli.Cli { hand_out as "take" }
Run is cli.Cli { reports_due as "--reports-due TIME" }
Take is cli.Cli { clerk as "--clerk NAME", region as "--region REGION" }
Release is cli.Cli { clerk as "--clerk NAME", note as "--note TEXT" }
Signed is cli.Cli { clerk as "--clerk NAME" }

// Every text goes through the one loop that paces them.
claim never uses Gateway.send except [worker.ask_questions]

// The tally changes only as an event is journaled, or as the journal is replayed.
claim never uses Tally.apply except [worker.save_and_apply, worker.start_up]

// Whether a problem is covered decides only who's texted and who's listed.
claim never uses Tally.is_covered except [Tally.next_question, calls.list]

const shutdown_grace = 30s

fn run_worker(home: Folder, run: Run) {
  channel = Gateway.from_env()
  options = worker.Options {
    timing: Timing {
      part_wait: run.part_wait,
      escalate_after: run.escalate_after,
      reports_due: run.reports_due,
    },
    snapshot_every: run.snapshot_every,
    text_gap: run.text_gap,
  }

  _ = sockets.until_signal(
    [:int, :term, :hup],
    shutdown_grace,
    () => worker.run(home, channel, options),
  )
}

fn perform(command: Command) {
  match command {
    :run(top, run) => run_worker(Folder { top: top.path() }, run)
    :hand_out(top, asked) => clerk.hand_out(
      Folder { top: top.path() },
      Request { clerk: asked.clerk, region: asked.region, length: asked.hold },
    )
    :release(top, station, given) =>
      clerk.release(Folder { top: top.path() }, given.clerk, station, given.note, given.again_after)
    :confirm(top, station, figures, signed) =>
      clerk.submit(Folder { top: top.path() }, signed.clerk, station, :confirm(figures))
    :exclude(top, station, signed) =>
      clerk.submit(Folder { top: top.path() }, signed.clerk, station, :exclude)
  }
}

fn main() -> u8 {
  command = cli.read<Command>("tally") catch e { return cli.report(e) }
  perform(command) catch e {
    message: Text = match e {
      BadRoster(bad) => "{bad.file}: {bad.reason}"
      BadRuling(bad) => "{bad.reason}, so nothing was saved"
      HeldByOther(held) => "{held.clerk} holds {held.code}, so nothing was saved"
      Damaged(bad) => "the journal is damaged at {bad.file}: {bad.reason}"
      DamagedFile(bad) => "{bad.name} is damaged: {bad.reason}"
      Refused(refused) => "{refused.reason}"
      AlreadyRunning(_) => "another worker is using this folder"
      Replaced(_) => "the folder or its journal was replaced, so this worker has stopped"
      else => "{e}"
    }

    return io.report(1, "tally: {system.unquoted_line(message)}")
  }

  0
}
