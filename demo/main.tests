import system { FakeDisk, FakeEnv, FakeLog, FakeStdout }

test "it prints what sets two files apart from a third" {
  var disk = FakeDisk.new(), env = FakeEnv.new(), stdout = FakeStdout.new()
  env.arguments = ["a", "b", "-b", "c"]
  disk.files["a"] = copy "People like heat pumps. The heat pump hums, people say.".bytes
  disk.files["b"] = copy "Heat pumps, people.".bytes
  disk.files["c"] = copy "People talk to people, and people listen.".bytes
  code = with Console = edit stdout,
      Log = FakeLog.new(),
      Env = env,
      Fs, Disk, FileInfo, FileControl = edit disk {
    main()
  }

  expect code == 0
  expect stdout.out.utf8_lossy() == "    3.15  heat pumps (3 times)\n"
}

expect tokenize("(A well-kept\n user's) guide... —")
  == ["(", "A", "well-kept", "user's", ")", "guide", "...", "—"]
