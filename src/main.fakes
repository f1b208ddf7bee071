// A fake machine to run the real main on. Time is simulated, so waiting takes no time.
import sockets { FakeSignals }
import system { FakeDisk, FakeEnv, FakeLog, FakeStdin, FakeStdout }
import unix { FakeProcess, FakeTerminal }

fn disk_with_figures() -> FakeDisk {
  var disk = FakeDisk.new()
  disk.files["figures.csv"] = copy "account,name,2026,2025\n1920,Bank,1500,-2400\n".bytes
  disk
}

with Env = FakeEnv { vars: Map(), arguments: ["figures.csv", "work"] },
  Fs, Disk, FileInfo, FileControl = disk_with_figures(),
  Log = FakeLog.new(),
  Process = FakeProcess.new(),
  Signals = FakeSignals.new(),
  Stdin = FakeStdin { input: [], stays_open: true },
  Stdout, Console = FakeStdout.new(),
  Terminal = FakeTerminal.new()
