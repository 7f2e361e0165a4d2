import system { FakeDisk, FakeEnv, FakeLog, FakeStdout }

with Console = FakeStdout.new(),
  Log = FakeLog.new(),
  Fs, Disk, FileInfo, FileControl = FakeDisk.new()

test "a path that's given gets a size, and a row in the picture" {
  var env = FakeEnv.new()
  env.arguments = ["M0 0H2V1H0Z"]
  code = with Env = edit env { main() }
  expect code == 0
  expect Console.out.utf8_lossy().starts_with("path 1 needs 8 x 5 texels\n")
  file = Fs.files.get("symbols.png") else panic("no picture was saved")
  expect file[1..4] == "PNG".bytes and file.be32(16) == 1200 and file.be32(20) == 240
}
